// A child in the red and white of an Indonesian primary school. She's centered on x = 0, and is 40
// wide and 108 tall.
import ./angklung { Angklung, widest_turn }
import ../rules/team { Child }

type Headwear = cropped | headcloth | cap | braids | bob | hijab

table headwear_of(child: Child) -> Headwear {
  :asep or :dede or :ade or :dani or :ujo   => :headcloth
  :agus or :eman or :ayi                    => :cap
  :imas or :siti or :sari or :ipah or :mira => :hijab
  :wati or :tuti or :neng or :ika or :euis  => :braids
  :dewi or :rina or :lia or :nia or :yuli   => :bob
  else                                      => :cropped
}

// `swing` is none while the child stands still.
pub view Figure(child: Child, swing: F64?) {
  live headwear = headwear_of(child)

  // A lower note takes a larger angklung.
  live size = 1.08 - 0.46 * child.register()
  live turn = ((swing else 0.0) * widest_turn).to_radians()

  // One hand holds the top of the frame, and the other follows the end of its base.
  live hand_x = @size * (15.0 * @turn.cos() - 48.0 * @turn.sin())
  live hand_y = 41.0 + @size * (15.0 * @turn.sin() + 48.0 * @turn.cos())

  <g class="tone-{Int(child) % 3}">
    <Uniform has_skirt={@headwear is :braids | :bob | :hijab}/>
    <Head headwear={@headwear}/>
    <Face is_delighted={swing is not none} has_glasses={Int(child) % 8 == 2}/>
    <path class="limb" d="M -14 46 Q -17 56 -1 41 M 14 46 Q 18 56 {@hand_x} {@hand_y}"/>
    <g transform="translate(0 41) scale({@size})"><Angklung swing={swing else 0.0}/></g>
    <circle class="skin" cx="-3" cy="41" r="2.9"/>
    <circle class="skin" cx={@hand_x} cy={@hand_y} r="2.9"/>
  </g>
}

view Uniform(has_skirt: Bool) {
  <ellipse class="shadow" cy="105" rx="14" ry="3"/>
  <path class="limb" d="M -5 78 V 98 M 5 78 V 98"/>
  <path class="socks" d="M -5 96 V 102 M 5 96 V 102"/>
  <path class="shoes" d="M -8 103.5 H -4.5 M 4.5 103.5 H 8"/>
  if has_skirt {
    <path class="red" d="M -10 63 H 10 L 14 94 Q 0 97 -14 94 Z"/>
  } else {
    <path class="red" d="M -10.5 63 H 10.5 L 11.5 84 H 1.5 L 0 76 L -1.5 84 H -11.5 Z"/>
  }
  <path
    class="white"
    d="M -5 33 H 5 Q 15 34 17.5 46 L 11 48 V 65 H -11 V 48 L -17.5 46 Q -15 34 -5 33"
  />
  <path class="red" d="M -1.8 34 H 1.8 L 2.2 46 L 0 49 L -2.2 46 Z"/>
}

view Head(headwear: Headwear) {
  match headwear {
    :hijab => <path class="white" d="M -15 20 A 15 16 0 0 1 15 20 Q 16 36 0 42 Q -16 36 -15 20"/>
    :bob => <path class="hair" d="M -15 20 A 15 15.5 0 0 1 15 20 L 16 32 Q 0 36 -16 32 Z"/>
    :braids => {
      <path class="braids" d="M -12 18 Q -17 26 -15 37 M 12 18 Q 17 26 15 37"/>
      <path class="ribbons" d="M -17.4 33 h 4 M 13.4 33 h 4"/>
    }
    else => <ellipse class="skin" cy="22" rx="15.2" ry="3.6"/>
  }
  if headwear == :hijab {
    <ellipse class="skin" cy="21.5" rx="11" ry="11.5"/>
    <path class="trim" d="M -10.6 17.5 A 11.2 11.8 0 0 1 10.6 17.5 Q 0 10.5 -10.6 17.5"/>
  } else {
    <circle class="skin" cy="21" r="13"/>
    <Hair headwear={headwear}/>
  }
}

view Hair(headwear: Headwear) {
  if headwear == :braids {
    <path class="hair" d="M -13.8 21 A 13.8 15 0 0 1 13.8 21 Q 5 18 0 11.5 Q -5 18 -13.8 21"/>
  } else {
    <path class="hair" d="M -13.6 21 A 13.6 15 0 0 1 13.6 21 L 9 14 Q 0 18 -10 15.5 Z"/>
  }
  match headwear {
    :cap => <path class="hair" d="M -13 14 L -11.5 2.5 Q 0 0.5 11.5 2.5 L 13 14 Z"/>
    :headcloth => {
      <path class="batik" d="M -14 17 Q -14 6 -5 4.5 L 0 0.5 L 5 4.5 Q 14 6 14 17 Q 0 11 -14 17"/>
      <path class="batik-dots" d="M -11 12.5 Q 0 7 11 12.5"/>
    }
    else => {}
  }
}

view Face(is_delighted: Bool, has_glasses: Bool) {
  <path class="cheeks" d="M -7.8 25.6 h 0.6 M 7.2 25.6 h 0.6"/>
  if is_delighted {
    <path class="line" d="M -7 22 Q -5 18.8 -3 22 M 3 22 Q 5 18.8 7 22"/>
    <path class="mouth" d="M -4 25.8 H 4 A 4 4.6 0 0 1 -4 25.8"/>
  } else {
    <path class="eyes" d="M -5 20.8 v 0.8 M 5 20.8 v 0.8"/>
    <path class="line" d="M -2.4 27.2 Q 0 29 2.4 27.2"/>
  }
  if has_glasses {
    <circle class="glasses" cx="-5" cy="21" r="4.2"/>
    <circle class="glasses" cx="5" cy="21" r="4.2"/>
  }
}
