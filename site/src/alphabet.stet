// A joined-up hand, in which each word is one unbroken stroke.
//
// A word is a chain of cubic Bézier curves, and a glyph is a piece of that chain. It finishes the
// curve that arrives from the glyph before, has some whole curves of its own, and ends with the
// first handle of the curve that leaves. So any letter joins smoothly to any other.
//
// Points are written upright as "x,y", with y going up from the baseline, and ";" ends a curve.
import ./vector { Vector }

pub const x_height = 100.0

// How far the letters lean to the right for each unit of height.
const slant = 0.2

// `advance` is how far on the next glyph begins.
pub data Glyph { advance: F64, points: List<Vector> }

fn glyph(advance: Int, path: Str) -> Glyph { Glyph { advance: F64(advance), points: points(path) } }

fn points(path: Str) -> List<Vector> { path.replace(";", "").words().list().map(point) }

fn point(text: Str) -> Vector {
  (across, some(up)) = text.cut(',') else panic("a point has two numbers")
  Vector { x: number(across) + number(up) * slant, y: -number(up) }
}

fn number(text: Str) -> F64 { text.to_float() else panic("a point is made of numbers") }

// These begin a word.
pub const lead_in = glyph(56, "0,4; 24,4")
pub const swash = glyph(250, """
  92,40; 104,60 90,84 62,84; 26,84 0,54 0,18; 0,-24 40,-50 92,-50; 170,-50
  """)
pub const crown = glyph(210, """
  450,316; 460,346 510,342 510,312; 510,284 470,272 420,272; 320,272 230,326 126,326;
  72,326 40,304 40,276; 40,248 72,230 114,230; 156,230 184,246 184,264;
  184,280 166,288 140,288; 50,288 -24,180 -24,70; -24,-10 20,-66 80,-66; 150,-66
  """)

// These end a word.
pub const flick = glyph(56, "-26,36 -12,66")
pub const tendril = glyph(230, """
  10,130 130,130; 190,130 226,92 226,48; 226,4 190,-26 146,-26; 110,-26 88,-4 88,24;
  88,52 110,70 136,70; 156,70 168,56 166,40
  """)
pub const ribbon = glyph(300, """
  10,76 80,76; 150,76 180,-40 246,-40; 280,-40 298,-18 298,8; 298,36 276,54 246,54;
  170,54 140,-70 66,-70; 40,-70 26,-54 32,-34
  """)
pub const paraph = glyph(190, """
  10,90 96,90; 160,90 196,44 196,-16; 196,-120 70,-166 -70,-176;
  -170,-183 -230,-256 -320,-256; -366,-256 -390,-236 -390,-214;
  -390,-190 -364,-172 -320,-172; -220,-172 -140,-286 -10,-286; 44,-286 80,-266 80,-240;
  80,-216 44,-206 26,-230
  """)

pub fn letter(name: Char) -> Glyph? {
  match name {
    'a' => glyph(150, """
      -14,100 46,100; 51,100 56,99 60,97; 56,99 51,100 46,100; 18,100 0,66 0,36; 0,14 8,0 22,0;
      46,0 64,50 74,100; 74,76 74,52 74,28; 74,10 80,0 92,0; 116,0
      """)
    'b' => glyph(148, """
      -20,40 12,104; 32,144 46,176 46,204; 46,222 38,232 28,232; 8,232 0,196 0,150;
      0,110 0,76 0,40; 0,14 10,0 28,0; 56,0 72,48 68,100; 74,82 84,74 98,74; 112,74
      """)
    'c' => glyph(122, """
      -14,100 44,100; 54,100 62,95 66,84; 62,95 54,100 44,100; 18,100 0,70 0,40;
      0,14 14,0 36,0; 76,0
      """)
    'd' => glyph(152, """
      -14,100 46,100; 51,100 56,99 60,97; 56,99 51,100 46,100; 18,100 0,66 0,36; 0,14 8,0 22,0;
      46,0 66,60 86,104; 104,144 120,176 120,204; 120,222 113,232 103,232;
      84,232 76,196 76,150; 76,109 76,68 76,28; 76,10 82,0 94,0; 118,0
      """)
    'e' => glyph(120, """
      -26,26 6,42; 36,56 62,66 62,84; 62,95 54,102 42,102; 18,102 2,72 2,42; 2,14 16,0 38,0;
      76,0
      """)
    'f' => glyph(112, """
      -20,40 12,104; 32,144 46,176 46,204; 46,222 38,232 28,232; 8,232 0,196 0,150;
      0,70 0,-10 0,-84; 0,-116 6,-132 20,-132; 36,-132 44,-110 44,-82; 44,-46 32,-14 14,6;
      26,1 38,0 50,0; 78,0
      """)
    'g' => glyph(146, """
      -14,100 46,100; 51,100 56,99 60,97; 56,99 51,100 46,100; 18,100 0,66 0,36; 0,14 8,0 22,0;
      46,0 64,50 74,100; 74,50 74,0 74,-50; 74,-100 64,-132 42,-132; 30,-132 22,-122 22,-106;
      22,-70 60,-34 88,-6; 110,16
      """)
    'h' => glyph(146, """
      -20,40 12,104; 32,144 46,176 46,204; 46,222 38,232 28,232; 8,232 0,196 0,150;
      0,100 0,50 0,0; 12,50 28,100 52,100; 65,100 70,90 70,72; 70,57 70,42 70,28;
      70,10 76,0 88,0; 112,0
      """)
    'i' => glyph(76, "-14,55 0,100; 0,76 0,52 0,28; 0,10 6,0 18,0; 42,0")
    'j' => glyph(78, """
      -8,55 6,100; 6,50 6,0 6,-50; 6,-100 -4,-132 -26,-132; -38,-132 -46,-122 -46,-106;
      -46,-70 -8,-34 20,-6; 42,16
      """)
    'k' => glyph(144, """
      -20,40 12,104; 32,144 46,176 46,204; 46,222 38,232 28,232; 8,232 0,196 0,150;
      0,100 0,50 0,0; 10,50 28,100 54,100; 66,100 72,92 72,82; 72,64 54,52 32,50;
      54,44 56,0 84,0; 110,0
      """)
    'l' => glyph(84, """
      -20,40 12,104; 32,144 46,176 46,204; 46,222 38,232 28,232; 8,232 0,196 0,150;
      0,110 0,70 0,34; 0,12 8,0 22,0; 48,0
      """)
    'm' => glyph(236, """
      -22,100 4,100; 16,100 20,90 20,72; 20,48 20,24 20,0; 32,50 48,100 72,100;
      85,100 90,90 90,72; 90,48 90,24 90,0; 102,50 118,100 142,100; 155,100 160,90 160,72;
      160,57 160,42 160,28; 160,10 166,0 178,0; 202,0
      """)
    'n' => glyph(166, """
      -22,100 4,100; 16,100 20,90 20,72; 20,48 20,24 20,0; 32,50 48,100 72,100;
      85,100 90,90 90,72; 90,57 90,42 90,28; 90,10 96,0 108,0; 132,0
      """)
    'o' => glyph(158, """
      -14,100 40,100; 16,98 0,70 0,42; 0,16 12,0 32,0; 58,0 74,30 74,60; 74,80 68,96 54,100;
      66,82 86,74 104,74; 120,74
      """)
    'p' => glyph(140, """
      -14,55 0,108; 0,30 0,-50 0,-126; 0,-80 0,-40 2,0; 8,50 28,100 54,100; 70,100 78,84 78,64;
      78,30 60,2 26,4; 40,0 54,0 68,0; 104,0
      """)
    'q' => glyph(152, """
      -14,100 46,100; 51,100 56,99 60,97; 56,99 51,100 46,100; 18,100 0,66 0,36; 0,14 8,0 22,0;
      46,0 64,50 74,100; 74,40 74,-30 74,-90; 74,-118 80,-132 92,-132;
      106,-132 114,-112 114,-86; 114,-50 104,-16 88,4; 94,1 100,0 106,0; 124,0
      """)
    'r' => glyph(130, """
      -12,60 0,116; 10,96 34,92 60,98; 55,74 52,50 52,28; 52,10 58,0 70,0; 94,0
      """)
    's' => glyph(126, """
      0,50 24,112; 32,84 64,64 64,34; 64,12 48,0 30,0; 20,0 10,4 4,12; 10,4 20,0 30,0; 90,0
      """)
    't' => glyph(86, "-12,70 2,172; 2,124 2,76 2,30; 2,10 9,0 22,0; 48,0")
    'u' => glyph(146, """
      -14,55 0,100; 0,76 0,52 0,30; 0,10 6,0 19,0; 42,0 58,55 70,100; 70,76 70,52 70,28;
      70,10 76,0 88,0; 112,0
      """)
    'v' => glyph(164, """
      -24,100 0,100; 22,100 26,50 38,0; 62,26 84,62 84,104; 90,84 100,74 114,74; 128,74
      """)
    'w' => glyph(214, """
      -14,55 0,100; 0,76 0,52 0,30; 0,10 6,0 19,0; 42,0 56,55 66,100; 66,76 66,54 66,34;
      66,12 76,0 92,0; 122,0 138,48 134,100; 140,82 150,74 164,74; 178,74
      """)
    'x' => glyph(142, "-24,100 0,100; 34,100 44,0 82,0; 108,0")
    'y' => glyph(142, """
      -14,55 0,100; 0,76 0,52 0,30; 0,10 6,0 19,0; 42,0 58,55 70,100; 70,50 70,0 70,-50;
      70,-100 60,-132 38,-132; 26,-132 18,-122 18,-106; 18,-70 56,-34 84,-6; 106,16
      """)
    'z' => glyph(136, """
      -16,100 28,100; 48,100 60,90 60,72; 60,48 38,26 14,16; 48,20 64,-6 64,-46;
      64,-96 50,-132 26,-132; 14,-132 6,-122 6,-106; 6,-70 50,-34 78,-6; 100,16
      """)
    else => none
  }
}

// The two ends of a dot or a crossbar, which the pen can't make without being lifted.
pub fn accent(name: Char) -> (Vector, Vector)? {
  match name {
    'i' => (point("-6,154"), point("8,138"))
    'j' => (point("0,154"), point("14,138"))
    't' => (point("-40,104"), point("48,106"))
    'x' => (point("14,-8"), point("68,108"))
    else => none
  }
}
