// What the commentator knows about each child.
import ./team { Child }

pub table profile(child: Child) -> Str {
  :asep => "He carries the biggest angklung, and mentions it often."
  :imas => "She hums her note in the queue for lunch."
  :jaja => "He polished his glasses specially."
  :wati => "She learned this from her grandfather."
  :agus => "His goat has followed him to the ground again."
  :dewi => "She's class captain, and it shows."
  :udin => "He was very nearly on time today."
  :siti => "She's middle C, and everybody's friend."
  :dede => "He tied that headcloth all by himself."
  :rina => "She practices on the bus."
  :iwan => "He read a book about wrists."
  :tuti => "She lost a tooth at breakfast, and still came."
  :eman => "The others tune to him, and he knows it."
  :sari => "Her whole street has come to watch."
  :yadi => "He thought this was football practice."
  :neng => "She has named both of her tubes."
  :ade  => "He has a fried banana saved for afterward."
  :lia  => "She's shy everywhere but here."
  :bayu => "He flies kites in the off season."
  :ipah => "She counts every beat under her breath."
  :ayi  => "That's his father's cap, and he'll grow into it."
  :nia  => "She has already waved to her mother twice."
  :dani => "His shoelaces are holding up well."
  :ika  => "She took her angklung to bed last night."
  :raka => "He's over the hiccups, we're told."
  :mira => "She can be heard across three rice fields."
  :opik => "He's been standing there since breakfast."
  :yuli => "She taught this note to the neighbor's bird."
  :ujo  => "He means to run a whole orchestra one day."
  :euis => "She has the smallest angklung and the loudest grandmother."
}
