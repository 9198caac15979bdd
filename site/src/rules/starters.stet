// The pictures that the page comes with. A spot is drawn about twice as wide as it's tall, so they
// look wider on the field than they do here.
import ./picture { Picture }

pub table Starter | title: Str {
  fish            | "Fish"
  bicycle         | "Bicycle"
  kite            | "Kite"
  mountains       | "Mountains"
}

pub fn Starter.picture(self) -> Picture {
  Picture.from_letters(drawing(self).replace("\n", "")) else panic("a starter fills the field")
}

table drawing(starter: Starter) -> Str {
  :fish      => fish_drawing
  :bicycle   => bicycle_drawing
  :kite      => kite_drawing
  :mountains => mountains_drawing
}

// The seaweed ends the tune on mi, re, do, and its stem is the one note that gets the replay.
const fish_drawing = """
  ..........................s...
  ..............g...........s...
  ..............gg..............
  ..............g.g.............
  ...............g.g..........s.
  ...............ppppp........s.
  .............pp.....pp........
  ............p.........pp......
  ..g........p............p.....
  ..gg......p..............p...s
  ..g.g.....p.........t.....p..s
  ..g.g....p...........t....p...
  ...g.g...p......t....t..c..p..
  ...g.g..p........t...t..c..p..
  ...g..g.p....t...t...t......p.
  ...g..gp......t..t...t......p.
  ...g..g.p....t...t...t......p.
  ...g.g..p........t...t..g..p..
  ...g.g...p......t....t...ggp..
  ..g.g....p...........t....p...
  ..g.g.....p.........t.....p...
  ..gg......p..............p....
  ..g........p............p.....
  ............p.........pp......
  l............pp.....pp........
  l.l............ppppp..........
  l.l............g.g............
  l.l............gg.............
  .l.............g..............
  .l............................
  .l............................
  l.l...........................
  """

const bicycle_drawing = """
  .................tt...........
  ...................t..........
  ...................t..........
  .........ttt.......g..........
  ..........ttt......g..........
  ...........g........g.........
  ...........g......ggg.........
  ...........g..gggg..g.........
  ...........ggg......g.........
  ....ccc...g.g......g.gccc.....
  ...c...c..g.g......g.g...c....
  ..c.....cg..g.....g.cg....c...
  ..c.....cg..g.....g.cg....c...
  .c......gc..g....g.c..g....c..
  .c......gc...g...g.c..g....c..
  .c.....g.c...g..g..c..g....c..
  c......g..c..g..g.c...g.....c.
  c.....g...c..g.g..c....g....c.
  c....sg...c...gg..c....s....c.
  c....sss..c...g...c....s....c.
  c.......ssss..t...c.........c.
  c.........c.sst...c.........c.
  c.........c...t...c.........c.
  .c.......c....t....c.......c..
  .c.......c....tt...c.......c..
  .c.......c.........c.......c..
  ..c.....c...........c.....c...
  ..c.....c...........c.....c...
  ...c...c.............c...c....
  ....ccc...............ccc....p
  .............................p
  ............................pp
  """

const kite_drawing = """
  .......g..............cc......
  ......gtg............c..c.....
  .....g.t.g.........cc....cc...
  ....g..t..g.......c........cc.
  ...g...t...g.......cc.....cc..
  ..g....t....g........ccccc....
  .g.....t.....g................
  gtt....t....ttg...............
  .g.tt..t..tt.g................
  .g...ttttt...g................
  ..g....t....g.................
  ..g....t....g.................
  ...g...t...g..................
  ...g...t...g..................
  ....g..t..g...................
  ....g..t..g...................
  .....g.t.g....................
  .....g.t.g....................
  ......gtg.....................
  ......gtg..........s..........
  .......g...........s..........
  .......c.........ccscc........
  .......c........c..s..c.......
  ........c......c...s...c......
  ........c..p..c........c.l....
  .........c.p.c..........cl....
  ..........cpc............l....
  ...........p.............lc...
  ...........p.............l.c..
  ...........................cct
  .............................t
  .............................t
  """

// Every Indonesian schoolchild has drawn this one: two mountains, the sun, a road and some rice.
const mountains_drawing = """
  ..............t...............
  ..........t...t...t.....c.c...
  .c.c.......t.....t.......c....
  ..c...........................
  .............ttt..............
  ......l.....t...t.....l.......
  .....l.l....t...t....l.l......
  .....l.l...t.....t...l.l......
  ....l...l..t.....t..l...l.....
  ....l...l..t.....t..l...l.....
  ...l.....l.t.....t.l.....l....
  ...l......l.......l......l....
  ..l........l.....l........l...
  ..l.........l...l.........l...
  .l...........l.l...........l..
  l.............l.............l.
  l.............p.............l.
  .............p.p..............
  ...t.t.......p.p..............
  ....t.......p...p.......g.....
  ....t.......p...p......g.g....
  ...........p....p.....g...g...
  .......t.t.p.....p...g.....g..
  ........t.p......p....c...c...
  .t.t....t.p......p....c...c...
  ..t......p........p...c.s.c...
  ..t......p........p...c.s.c...
  ........p.........p...c.s.c...
  ........p..........p..........
  .......p...........p.........g
  .......p...........p.........l
  ......p.............p........l
  """
