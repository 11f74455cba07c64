// Shots that the crew sent in, as sketches. A line that begins with `/` continues a grid.

pub fn grids_of(shot: Str) -> List<Text> {
  shot.replace("\n  /", "/").words().map(grid => "{grid}")
}

// A figure walks over black. Every frame is good.
pub const walk = """
  0,0,0,4,0,0,0,0,0,0,0,0/0,0,0,166,128,0,0,0,0,0,0,0/0,0,0,186,152,0,0,0,0,0,0,0
    /0,0,0,186,152,0,0,0,0,0,0,0/0,0,0,185,149,0,0,0,0,0,0,0/0,0,0,154,116,0,0,0,0,0,0,0
    /0,0,10,166,161,0,0,0,0,0,0,0/0,0,62,107,147,24,0,0,0,0,0,0/0,0,55,30,55,30,0,0,0,0,0,0
  0,0,0,0,3,0,0,0,0,0,0,0/0,0,0,130,164,0,0,0,0,0,0,0/0,0,0,152,186,0,0,0,0,0,0,0
    /0,0,0,152,186,0,0,0,0,0,0,0/0,0,0,151,185,0,0,0,0,0,0,0/0,0,0,106,137,0,0,0,0,0,0,0
    /0,0,0,137,171,0,0,0,0,0,0,0/0,0,0,165,155,10,0,0,0,0,0,0/0,0,0,85,69,16,0,0,0,0,0,0
  0,0,0,0,4,0,0,0,0,0,0,0/0,0,0,94,189,8,0,0,0,0,0,0/0,0,0,118,203,17,0,0,0,0,0,0
    /0,0,0,118,203,17,0,0,0,0,0,0/0,0,0,117,203,16,0,0,0,0,0,0/0,0,0,56,161,0,0,0,0,0,0,0
    /0,0,0,61,166,0,0,0,0,0,0,0/0,0,0,80,187,0,0,0,0,0,0,0/0,0,0,47,109,0,0,0,0,0,0,0
  0,0,0,0,4,0,0,0,0,0,0,0/0,0,0,61,199,39,0,0,0,0,0,0/0,0,0,85,203,68,0,0,0,0,0,0
    /0,0,0,85,203,68,0,0,0,0,0,0/0,0,0,82,203,62,0,0,0,0,0,0/0,0,0,13,179,4,0,0,0,0,0,0
    /0,0,0,0,179,0,0,0,0,0,0,0/0,0,0,0,186,0,0,0,0,0,0,0/0,0,0,0,99,0,0,0,0,0,0,0
  0,0,0,0,4,0,0,0,0,0,0,0/0,0,0,30,197,73,0,0,0,0,0,0/0,0,0,51,203,102,0,0,0,0,0,0
    /0,0,0,51,203,102,0,0,0,0,0,0/0,0,0,47,203,97,0,0,0,0,0,0/0,0,0,3,186,35,0,0,0,0,0,0
    /0,0,0,4,202,52,0,0,0,0,0,0/0,0,0,28,200,78,0,0,0,0,0,0/0,0,0,24,96,52,0,0,0,0,0,0
  0,0,0,0,4,0,0,0,0,0,0,0/0,0,0,6,186,109,0,0,0,0,0,0/0,0,0,17,203,135,0,0,0,0,0,0
    /0,0,0,17,203,135,0,0,0,0,0,0/0,0,0,11,203,133,0,0,0,0,0,0/0,0,0,0,165,86,0,0,0,0,0,0
    /0,0,0,6,187,125,0,0,0,0,0,0/0,0,0,51,120,164,0,0,0,0,0,0/0,0,0,44,42,85,0,0,0,0,0,0
  0,0,0,0,3,1,0,0,0,0,0,0/0,0,0,0,149,145,0,0,0,0,0,0/0,0,0,0,169,169,0,0,0,0,0,0
    /0,0,0,0,169,169,0,0,0,0,0,0/0,0,0,0,168,166,0,0,0,0,0,0/0,0,0,0,140,135,0,0,0,0,0,0
    /0,0,0,7,164,168,4,0,0,0,0,0/0,0,0,62,110,116,54,0,0,0,0,0/0,0,0,55,30,35,51,0,0,0,0,0
  0,0,0,0,0,3,0,0,0,0,0,0/0,0,0,0,113,180,0,0,0,0,0,0/0,0,0,0,135,203,0,0,0,0,0,0
    /0,0,0,0,135,203,0,0,0,0,0,0/0,0,0,0,134,202,0,0,0,0,0,0/0,0,0,0,113,179,0,0,0,0,0,0
    /0,0,0,3,168,130,49,0,0,0,0,0/0,0,0,59,114,49,125,0,0,0,0,0/0,0,0,55,30,0,85,0,0,0,0,0
  0,0,0,0,0,4,0,0,0,0,0,0/0,0,0,0,78,195,20,0,0,0,0,0/0,0,0,0,102,203,34,0,0,0,0,0
    /0,0,0,0,102,203,34,0,0,0,0,0/0,0,0,0,100,203,32,0,0,0,0,0/0,0,0,0,82,200,20,0,0,0,0,0
    /0,0,0,0,156,100,96,0,0,0,0,0/0,0,0,39,135,8,166,1,0,0,0,0/0,0,0,45,39,0,75,10,0,0,0,0
  0,0,0,0,0,4,0,0,0,0,0,0/0,0,0,0,45,199,49,0,0,0,0,0/0,0,0,0,68,203,68,0,0,0,0,0
    /0,0,0,0,68,203,68,0,0,0,0,0/0,0,0,0,65,203,68,0,0,0,0,0/0,0,0,0,45,202,52,0,0,0,0,0
    /0,0,0,0,121,97,133,0,0,0,0,0/0,0,0,10,164,1,161,16,0,0,0,0/0,0,0,25,61,0,56,31,0,0,0,0
  0,0,0,0,0,4,0,0,0,0,0,0/0,0,0,0,17,193,90,0,0,0,0,0/0,0,0,0,34,203,118,0,0,0,0,0
    /0,0,0,0,34,203,118,0,0,0,0,0/0,0,0,0,30,203,114,0,0,0,0,0/0,0,0,0,7,199,85,0,0,0,0,0
    /0,0,0,0,72,123,151,0,0,0,0,0/0,0,0,0,147,28,147,27,0,0,0,0/0,0,0,0,83,0,49,35,0,0,0,0
  0,0,0,0,0,4,0,0,0,0,0,0/0,0,0,0,0,175,125,0,0,0,0,0/0,0,0,0,0,203,152,0,0,0,0,0
    /0,0,0,0,0,203,152,0,0,0,0,0/0,0,0,0,0,199,149,0,0,0,0,0/0,0,0,0,0,159,113,0,0,0,0,0
    /0,0,0,0,13,164,161,0,0,0,0,0/0,0,0,0,73,97,144,25,0,0,0,0/0,0,0,0,59,25,54,32,0,0,0,0
  0,0,0,0,0,1,3,0,0,0,0,0/0,0,0,0,0,133,161,0,0,0,0,0/0,0,0,0,0,152,186,0,0,0,0,0
    /0,0,0,0,0,152,186,0,0,0,0,0/0,0,0,0,0,151,183,0,0,0,0,0/0,0,0,0,0,109,135,0,0,0,0,0
    /0,0,0,0,0,145,168,0,0,0,0,0/0,0,0,0,0,166,152,13,0,0,0,0/0,0,0,0,6,80,68,16,0,0,0,0
  0,0,0,0,0,0,3,0,0,0,0,0/0,0,0,0,0,96,189,8,0,0,0,0/0,0,0,0,0,118,203,17,0,0,0,0
    /0,0,0,0,0,118,203,17,0,0,0,0/0,0,0,0,0,117,203,16,0,0,0,0/0,0,0,0,0,59,161,0,0,0,0,0
    /0,0,0,0,0,72,171,0,0,0,0,0/0,0,0,0,0,92,192,0,0,0,0,0/0,0,0,0,0,55,106,0,0,0,0,0
  0,0,0,0,0,0,4,0,0,0,0,0/0,0,0,0,0,62,199,32,0,0,0,0/0,0,0,0,0,85,203,51,0,0,0,0
    /0,0,0,0,0,85,203,51,0,0,0,0/0,0,0,0,0,83,203,49,0,0,0,0/0,0,0,0,0,14,179,4,0,0,0,0
    /0,0,0,0,0,0,169,0,0,0,0,0/0,0,0,0,0,0,169,0,0,0,0,0/0,0,0,0,0,0,89,0,0,0,0,0
  0,0,0,0,0,0,4,0,0,0,0,0/0,0,0,0,0,31,197,65,0,0,0,0/0,0,0,0,0,51,203,85,0,0,0,0
    /0,0,0,0,0,51,203,85,0,0,0,0/0,0,0,0,0,48,203,85,0,0,0,0/0,0,0,0,0,3,189,30,0,0,0,0
    /0,0,0,0,0,3,200,42,0,0,0,0/0,0,0,0,0,24,203,68,0,0,0,0/0,0,0,0,0,16,107,44,0,0,0,0
  0,0,0,0,0,0,4,0,0,0,0,0/0,0,0,0,0,7,186,107,0,0,0,0/0,0,0,0,0,17,203,135,0,0,0,0
    /0,0,0,0,0,17,203,135,0,0,0,0/0,0,0,0,0,14,203,131,0,0,0,0/0,0,0,0,0,0,168,80,0,0,0,0
    /0,0,0,0,0,6,193,117,0,0,0,0/0,0,0,0,0,48,127,159,0,0,0,0/0,0,0,0,0,37,47,83,0,0,0,0
  0,0,0,0,0,0,3,1,0,0,0,0/0,0,0,0,0,0,158,142,0,0,0,0/0,0,0,0,0,0,186,169,0,0,0,0
    /0,0,0,0,0,0,186,169,0,0,0,0/0,0,0,0,0,0,182,166,0,0,0,0/0,0,0,0,0,0,144,130,0,0,0,0
    /0,0,0,0,0,7,164,168,1,0,0,0/0,0,0,0,0,59,110,124,47,0,0,0/0,0,0,0,0,54,32,39,45,0,0,0
  0,0,0,0,0,0,0,4,0,0,0,0/0,0,0,0,0,0,116,178,0,0,0,0/0,0,0,0,0,0,135,203,0,0,0,0
    /0,0,0,0,0,0,135,203,0,0,0,0/0,0,0,0,0,0,134,200,0,0,0,0/0,0,0,0,0,0,116,175,0,0,0,0
    /0,0,0,0,0,3,166,135,42,0,0,0/0,0,0,0,0,59,114,55,118,0,0,0/0,0,0,0,0,55,30,1,85,0,0,0
  0,0,0,0,0,0,0,4,0,0,0,0/0,0,0,0,0,0,79,195,20,0,0,0/0,0,0,0,0,0,102,203,34,0,0,0
    /0,0,0,0,0,0,102,203,34,0,0,0/0,0,0,0,0,0,100,203,32,0,0,0/0,0,0,0,0,0,85,200,17,0,0,0
    /0,0,0,0,0,0,158,103,92,0,0,0/0,0,0,0,0,41,134,10,164,1,0,0/0,0,0,0,0,45,38,0,78,7,0,0
  0,0,0,0,0,0,0,4,0,0,0,0/0,0,0,0,0,0,47,200,47,0,0,0/0,0,0,0,0,0,68,203,68,0,0,0
    /0,0,0,0,0,0,68,203,68,0,0,0/0,0,0,0,0,0,66,203,66,0,0,0/0,0,0,0,0,0,49,202,51,0,0,0
    /0,0,0,0,0,0,125,99,128,0,0,0/0,0,0,0,0,14,161,0,159,16,0,0/0,0,0,0,0,25,59,0,58,27,0,0
  0,0,0,0,0,0,0,4,0,0,0,0/0,0,0,0,0,0,18,193,82,0,0,0/0,0,0,0,0,0,34,203,102,0,0,0
    /0,0,0,0,0,0,34,203,102,0,0,0/0,0,0,0,0,0,31,203,100,0,0,0/0,0,0,0,0,0,10,199,82,0,0,0
    /0,0,0,0,0,0,78,120,151,0,0,0/0,0,0,0,0,0,151,21,147,28,0,0/0,0,0,0,0,0,87,0,48,35,0,0
  0,0,0,0,0,0,0,4,0,0,0,0/0,0,0,0,0,0,0,176,124,0,0,0/0,0,0,0,0,0,0,203,152,0,0,0
    /0,0,0,0,0,0,0,203,152,0,0,0/0,0,0,0,0,0,0,200,148,0,0,0/0,0,0,0,0,0,0,164,111,0,0,0
    /0,0,0,0,0,0,20,159,159,0,0,0/0,0,0,0,0,0,82,89,144,27,0,0/0,0,0,0,0,0,65,20,49,35,0,0
  0,0,0,0,0,0,0,1,3,0,0,0/0,0,0,0,0,0,0,141,159,0,0,0/0,0,0,0,0,0,0,169,186,0,0,0
    /0,0,0,0,0,0,0,169,186,0,0,0/0,0,0,0,0,0,0,165,183,0,0,0/0,0,0,0,0,0,0,116,135,0,0,0
    /0,0,0,0,0,0,0,152,164,0,0,0/0,0,0,0,0,0,4,164,152,16,0,0/0,0,0,0,0,0,8,75,63,21,0,0
  0,0,0,0,0,0,0,0,4,0,0,0/0,0,0,0,0,0,0,99,187,7,0,0/0,0,0,0,0,0,0,118,203,17,0,0
    /0,0,0,0,0,0,0,118,203,17,0,0/0,0,0,0,0,0,0,118,203,14,0,0/0,0,0,0,0,0,0,63,158,0,0,0
    /0,0,0,0,0,0,0,78,172,0,0,0/0,0,0,0,0,0,0,104,196,0,0,0/0,0,0,0,0,0,0,65,97,3,0,0
  0,0,0,0,0,0,0,0,4,0,0,0/0,0,0,0,0,0,0,62,199,32,0,0/0,0,0,0,0,0,0,85,203,51,0,0
    /0,0,0,0,0,0,0,85,203,51,0,0/0,0,0,0,0,0,0,83,203,49,0,0/0,0,0,0,0,0,0,14,179,4,0,0
    /0,0,0,0,0,0,0,0,169,0,0,0/0,0,0,0,0,0,0,0,169,0,0,0/0,0,0,0,0,0,0,0,90,0,0,0
  """

// A walk that begins in mid-stride. Every frame is good.
pub const mid_stride = """
  0,0,1,1,0,0,0,0,0,0/0,0,129,129,0,0,0,0,0,0/0,0,149,149,0,0,0,0,0,0
    /0,0,149,149,0,0,0,0,0,0/0,0,148,148,0,0,0,0,0,0/0,0,133,133,0,0,0,0,0,0
    /0,25,131,131,25,0,0,0,0,0/0,97,57,57,97,0,0,0,0,0/0,73,2,2,73,0,0,0,0,0
  0,0,0,4,0,0,0,0,0,0/0,0,99,159,0,0,0,0,0,0/0,0,119,179,0,0,0,0,0,0
    /0,0,119,179,0,0,0,0,0,0/0,0,118,178,0,0,0,0,0,0/0,0,101,162,1,0,0,0,0,0
    /0,5,148,104,51,0,0,0,0,0/0,62,92,30,123,0,0,0,0,0/0,57,19,0,75,0,0,0,0,0
  0,0,0,4,0,0,0,0,0,0/0,0,68,172,17,0,0,0,0,0/0,0,90,179,30,0,0,0,0,0
    /0,0,90,179,30,0,0,0,0,0/0,0,88,179,29,0,0,0,0,0/0,0,67,177,12,0,0,0,0,0
    /0,0,127,106,73,0,0,0,0,0/0,17,135,17,135,0,0,0,0,0/0,27,48,0,76,0,0,0,0,0
  0,0,0,4,0,0,0,0,0,0/0,0,40,175,44,0,0,0,0,0/0,0,60,179,60,0,0,0,0,0
    /0,0,60,179,60,0,0,0,0,0/0,0,57,179,58,0,0,0,0,0/0,0,29,179,34,0,0,0,0,0
    /0,0,80,135,87,0,0,0,0,0/0,0,135,26,138,0,0,0,0,0/0,0,75,0,75,0,0,0,0,0
  0,0,0,4,0,0,0,0,0,0/0,0,16,170,77,0,0,0,0,0/0,0,30,179,104,0,0,0,0,0
    /0,0,30,179,104,0,0,0,0,0/0,0,27,179,98,0,0,0,0,0/0,0,0,168,56,0,0,0,0,0
    /0,0,26,165,93,0,0,0,0,0/0,0,71,91,137,0,0,0,0,0/0,0,50,24,75,0,0,0,0,0
  0,0,0,4,0,0,0,0,0,0/0,0,0,155,109,0,0,0,0,0/0,0,0,179,134,0,0,0,0,0
    /0,0,0,179,134,0,0,0,0,0/0,0,0,177,129,0,0,0,0,0/0,0,0,128,77,0,0,0,0,0
    /0,0,0,147,97,0,0,0,0,0/0,0,1,158,127,0,0,0,0,0/0,0,6,68,76,0,0,0,0,0
  0,0,0,1,2,0,0,0,0,0/0,0,0,126,139,0,0,0,0,0/0,0,0,149,164,0,0,0,0,0
    /0,0,0,149,164,0,0,0,0,0/0,0,0,145,160,0,0,0,0,0/0,0,0,85,98,0,0,0,0,0
    /0,0,0,87,99,0,0,0,0,0/0,0,0,98,111,0,0,0,0,0/0,0,0,57,65,0,0,0,0,0
  0,0,0,0,4,0,0,0,0,0/0,0,0,94,164,6,0,0,0,0/0,0,0,119,179,15,0,0,0,0
    /0,0,0,119,179,15,0,0,0,0/0,0,0,116,179,11,0,0,0,0/0,0,0,52,129,0,0,0,0,0
    /0,0,0,45,119,0,0,0,0,0/0,0,0,45,119,0,0,0,0,0/0,0,0,24,70,0,0,0,0,0
  0,0,0,0,4,0,0,0,0,0/0,0,0,65,174,26,0,0,0,0/0,0,0,90,179,45,0,0,0,0
    /0,0,0,90,179,45,0,0,0,0/0,0,0,86,179,42,0,0,0,0/0,0,0,29,165,2,0,0,0,0
    /0,0,0,42,177,2,0,0,0,0/0,0,0,66,179,22,0,0,0,0/0,0,0,40,90,15,0,0,0,0
  0,0,0,0,4,0,0,0,0,0/0,0,0,35,175,53,0,0,0,0/0,0,0,60,179,75,0,0,0,0
    /0,0,0,60,179,75,0,0,0,0/0,0,0,55,179,72,0,0,0,0/0,0,0,9,179,30,0,0,0,0
    /0,0,0,40,175,60,0,0,0,0/0,0,0,77,116,98,0,0,0,0/0,0,0,56,29,65,0,0,0,0
  0,0,0,0,4,0,0,0,0,0/0,0,0,9,168,82,0,0,0,0/0,0,0,15,179,104,0,0,0,0
    /0,0,0,15,179,104,0,0,0,0/0,0,0,14,179,102,0,0,0,0/0,0,0,0,165,70,0,0,0,0
    /0,0,0,34,148,114,0,0,0,0/0,0,0,85,65,147,2,0,0,0/0,0,0,65,10,67,6,0,0,0
  0,0,0,0,4,0,0,0,0,0/0,0,0,0,145,113,0,0,0,0/0,0,0,0,164,134,0,0,0,0
    /0,0,0,0,164,134,0,0,0,0/0,0,0,0,163,132,0,0,0,0/0,0,0,0,142,108,0,0,0,0
    /0,0,0,22,133,148,2,0,0,0/0,0,0,86,67,102,50,0,0,0/0,0,0,65,9,27,48,0,0,0
  0,0,0,0,1,2,0,0,0,0/0,0,0,0,114,144,0,0,0,0/0,0,0,0,134,164,0,0,0,0
    /0,0,0,0,134,164,0,0,0,0/0,0,0,0,133,163,0,0,0,0/0,0,0,0,118,145,0,0,0,0
    /0,0,0,10,143,122,30,0,0,0/0,0,0,75,80,52,102,0,0,0/0,0,0,63,14,2,75,0,0,0
  0,0,0,0,0,2,0,0,0,0/0,0,0,0,85,167,7,0,0,0/0,0,0,0,104,179,15,0,0,0
    /0,0,0,0,104,179,15,0,0,0/0,0,0,0,103,179,14,0,0,0/0,0,0,0,90,169,6,0,0,0
    /0,0,0,1,147,94,68,0,0,0/0,0,0,52,102,17,138,0,0,0/0,0,0,51,25,0,73,1,0,0
  0,0,0,0,0,2,0,0,0,0/0,0,0,0,55,175,29,0,0,0/0,0,0,0,75,179,45,0,0,0
    /0,0,0,0,75,179,45,0,0,0/0,0,0,0,73,179,44,0,0,0/0,0,0,0,58,178,29,0,0,0
    /0,0,0,0,126,87,97,0,0,0/0,0,0,20,133,2,148,5,0,0/0,0,0,31,44,0,61,14,0,0
  0,0,0,0,0,4,0,0,0,0/0,0,0,0,29,174,55,0,0,0/0,0,0,0,45,179,75,0,0,0
    /0,0,0,0,45,179,75,0,0,0/0,0,0,0,44,179,73,0,0,0/0,0,0,0,22,179,55,0,0,0
    /0,0,0,0,85,104,119,0,0,0/0,0,0,0,144,9,140,12,0,0/0,0,0,6,70,0,52,22,0,0
  0,0,0,0,0,4,0,0,0,0/0,0,0,0,7,165,87,0,0,0/0,0,0,0,15,179,104,0,0,0
    /0,0,0,0,15,179,104,0,0,0/0,0,0,0,12,179,103,0,0,0/0,0,0,0,0,164,80,0,0,0
    /0,0,0,0,37,131,131,0,0,0/0,0,0,0,97,55,134,15,0,0/0,0,0,0,71,6,51,22,0,0
  0,0,0,0,0,2,1,0,0,0/0,0,0,0,0,142,117,0,0,0/0,0,0,0,0,164,134,0,0,0
    /0,0,0,0,0,164,134,0,0,0/0,0,0,0,0,162,134,0,0,0/0,0,0,0,0,123,103,0,0,0
    /0,0,0,0,0,152,139,0,0,0/0,0,0,0,30,117,135,10,0,0/0,0,0,0,31,44,58,16,0,0
  0,0,0,0,0,0,4,0,0,0/0,0,0,0,0,111,153,0,0,0/0,0,0,0,0,134,179,0,0,0
    /0,0,0,0,0,134,179,0,0,0/0,0,0,0,0,132,174,0,0,0/0,0,0,0,0,85,122,0,0,0
    /0,0,0,0,0,106,147,0,0,0/0,0,0,0,0,137,149,2,0,0/0,0,0,0,0,72,67,6,0,0
  0,0,0,0,0,0,4,0,0,0/0,0,0,0,0,81,170,14,0,0/0,0,0,0,0,104,179,30,0,0
    /0,0,0,0,0,104,179,30,0,0/0,0,0,0,0,102,179,26,0,0/0,0,0,0,0,41,143,0,0,0
    /0,0,0,0,0,45,148,0,0,0/0,0,0,0,0,60,163,0,0,0/0,0,0,0,0,37,92,0,0,0
  """

// A dim set that stands still. One tile is dropped in frames 8 to 11.
pub const dim_set = """
  25,28,31,27,30/30,26,29,25,28/28,31,27,30,26/26,29,25,28,31
  26,28,32,27,31/30,27,29,26,28/29,31,28,30,27/26,30,25,29,31
  25,28,31,27,30/30,26,29,25,28/28,31,27,30,26/26,29,25,28,31
  26,28,32,27,31/30,27,29,26,28/29,31,28,30,27/26,30,25,29,31
  25,28,31,27,30/30,26,29,25,28/28,31,27,30,26/26,29,25,28,31
  26,28,32,27,31/30,27,29,26,28/29,31,28,30,27/26,30,25,29,31
  25,28,31,27,30/30,26,29,25,28/28,31,27,30,26/26,29,25,28,31
  26,28,32,27,31/30,27,29,26,28/29,31,0,30,27/26,30,25,29,31
  25,28,31,27,30/30,26,29,25,28/28,31,0,30,26/26,29,25,28,31
  26,28,32,27,31/30,27,29,26,28/29,31,0,30,27/26,30,25,29,31
  25,28,31,27,30/30,26,29,25,28/28,31,0,30,26/26,29,25,28,31
  26,28,32,27,31/30,27,29,26,28/29,31,28,30,27/26,30,25,29,31
  25,28,31,27,30/30,26,29,25,28/28,31,27,30,26/26,29,25,28,31
  26,28,32,27,31/30,27,29,26,28/29,31,28,30,27/26,30,25,29,31
  25,28,31,27,30/30,26,29,25,28/28,31,27,30,26/26,29,25,28,31
  26,28,32,27,31/30,27,29,26,28/29,31,28,30,27/26,30,25,29,31
  25,28,31,27,30/30,26,29,25,28/28,31,27,30,26/26,29,25,28,31
  26,28,32,27,31/30,27,29,26,28/29,31,28,30,27/26,30,25,29,31
  25,28,31,27,30/30,26,29,25,28/28,31,27,30,26/26,29,25,28,31
  26,28,32,27,31/30,27,29,26,28/29,31,28,30,27/26,30,25,29,31
  """

// A car drives in from the left. Frame 11 repeats frame 10.
pub const entrance = """
  0,0,0,0,0,0,0,0,0,0,0,0,0,0,0,0/141,42,0,0,0,0,0,0,0,0,0,0,0,0,0,0
    /191,56,0,0,0,0,0,0,0,0,0,0,0,0,0,0/82,24,0,0,0,0,0,0,0,0,0,0,0,0,0,0
    /0,0,0,0,0,0,0,0,0,0,0,0,0,0,0,0
  0,0,0,0,0,0,0,0,0,0,0,0,0,0,0,0/141,103,0,0,0,0,0,0,0,0,0,0,0,0,0,0
    /191,139,0,0,0,0,0,0,0,0,0,0,0,0,0,0/82,60,0,0,0,0,0,0,0,0,0,0,0,0,0,0
    /0,0,0,0,0,0,0,0,0,0,0,0,0,0,0,0
  0,0,0,0,0,0,0,0,0,0,0,0,0,0,0,0/141,141,22,0,0,0,0,0,0,0,0,0,0,0,0,0
    /191,191,30,0,0,0,0,0,0,0,0,0,0,0,0,0/82,82,13,0,0,0,0,0,0,0,0,0,0,0,0,0
    /0,0,0,0,0,0,0,0,0,0,0,0,0,0,0,0
  0,0,0,0,0,0,0,0,0,0,0,0,0,0,0,0/141,141,83,0,0,0,0,0,0,0,0,0,0,0,0,0
    /191,191,112,0,0,0,0,0,0,0,0,0,0,0,0,0/82,82,48,0,0,0,0,0,0,0,0,0,0,0,0,0
    /0,0,0,0,0,0,0,0,0,0,0,0,0,0,0,0
  0,0,0,0,0,0,0,0,0,0,0,0,0,0,0,0/141,141,141,3,0,0,0,0,0,0,0,0,0,0,0,0
    /191,191,191,4,0,0,0,0,0,0,0,0,0,0,0,0/82,82,82,2,0,0,0,0,0,0,0,0,0,0,0,0
    /0,0,0,0,0,0,0,0,0,0,0,0,0,0,0,0
  0,0,0,0,0,0,0,0,0,0,0,0,0,0,0,0/141,141,141,64,0,0,0,0,0,0,0,0,0,0,0,0
    /191,191,191,86,0,0,0,0,0,0,0,0,0,0,0,0/82,82,82,37,0,0,0,0,0,0,0,0,0,0,0,0
    /0,0,0,0,0,0,0,0,0,0,0,0,0,0,0,0
  0,0,0,0,0,0,0,0,0,0,0,0,0,0,0,0/141,141,141,125,0,0,0,0,0,0,0,0,0,0,0,0
    /191,191,191,169,0,0,0,0,0,0,0,0,0,0,0,0/82,82,82,73,0,0,0,0,0,0,0,0,0,0,0,0
    /0,0,0,0,0,0,0,0,0,0,0,0,0,0,0,0
  0,0,0,0,0,0,0,0,0,0,0,0,0,0,0,0/141,141,141,141,44,0,0,0,0,0,0,0,0,0,0,0
    /191,191,191,191,60,0,0,0,0,0,0,0,0,0,0,0/82,82,82,82,26,0,0,0,0,0,0,0,0,0,0,0
    /0,0,0,0,0,0,0,0,0,0,0,0,0,0,0,0
  0,0,0,0,0,0,0,0,0,0,0,0,0,0,0,0/129,141,141,141,105,0,0,0,0,0,0,0,0,0,0,0
    /175,191,191,191,142,0,0,0,0,0,0,0,0,0,0,0/75,82,82,82,61,0,0,0,0,0,0,0,0,0,0,0
    /0,0,0,0,0,0,0,0,0,0,0,0,0,0,0,0
  0,0,0,0,0,0,0,0,0,0,0,0,0,0,0,0/68,141,141,141,141,25,0,0,0,0,0,0,0,0,0,0
    /92,191,191,191,191,34,0,0,0,0,0,0,0,0,0,0/40,82,82,82,82,15,0,0,0,0,0,0,0,0,0,0
    /0,0,0,0,0,0,0,0,0,0,0,0,0,0,0,0
  0,0,0,0,0,0,0,0,0,0,0,0,0,0,0,0/68,141,141,141,141,25,0,0,0,0,0,0,0,0,0,0
    /92,191,191,191,191,34,0,0,0,0,0,0,0,0,0,0/40,82,82,82,82,15,0,0,0,0,0,0,0,0,0,0
    /0,0,0,0,0,0,0,0,0,0,0,0,0,0,0,0
  0,0,0,0,0,0,0,0,0,0,0,0,0,0,0,0/0,88,141,141,141,141,6,0,0,0,0,0,0,0,0,0
    /0,119,191,191,191,191,8,0,0,0,0,0,0,0,0,0/0,51,82,82,82,82,3,0,0,0,0,0,0,0,0,0
    /0,0,0,0,0,0,0,0,0,0,0,0,0,0,0,0
  0,0,0,0,0,0,0,0,0,0,0,0,0,0,0,0/0,27,141,141,141,141,67,0,0,0,0,0,0,0,0,0
    /0,36,191,191,191,191,90,0,0,0,0,0,0,0,0,0/0,16,82,82,82,82,39,0,0,0,0,0,0,0,0,0
    /0,0,0,0,0,0,0,0,0,0,0,0,0,0,0,0
  0,0,0,0,0,0,0,0,0,0,0,0,0,0,0,0/0,0,107,141,141,141,128,0,0,0,0,0,0,0,0,0
    /0,0,145,191,191,191,173,0,0,0,0,0,0,0,0,0/0,0,62,82,82,82,74,0,0,0,0,0,0,0,0,0
    /0,0,0,0,0,0,0,0,0,0,0,0,0,0,0,0
  0,0,0,0,0,0,0,0,0,0,0,0,0,0,0,0/0,0,46,141,141,141,141,47,0,0,0,0,0,0,0,0
    /0,0,62,191,191,191,191,64,0,0,0,0,0,0,0,0/0,0,27,82,82,82,82,28,0,0,0,0,0,0,0,0
    /0,0,0,0,0,0,0,0,0,0,0,0,0,0,0,0
  0,0,0,0,0,0,0,0,0,0,0,0,0,0,0,0/0,0,0,126,141,141,141,108,0,0,0,0,0,0,0,0
    /0,0,0,171,191,191,191,146,0,0,0,0,0,0,0,0/0,0,0,74,82,82,82,63,0,0,0,0,0,0,0,0
    /0,0,0,0,0,0,0,0,0,0,0,0,0,0,0,0
  0,0,0,0,0,0,0,0,0,0,0,0,0,0,0,0/0,0,0,66,141,141,141,141,28,0,0,0,0,0,0,0
    /0,0,0,89,191,191,191,191,38,0,0,0,0,0,0,0/0,0,0,38,82,82,82,82,16,0,0,0,0,0,0,0
    /0,0,0,0,0,0,0,0,0,0,0,0,0,0,0,0
  0,0,0,0,0,0,0,0,0,0,0,0,0,0,0,0/0,0,0,5,141,141,141,141,89,0,0,0,0,0,0,0
    /0,0,0,6,191,191,191,191,120,0,0,0,0,0,0,0/0,0,0,3,82,82,82,82,52,0,0,0,0,0,0,0
    /0,0,0,0,0,0,0,0,0,0,0,0,0,0,0,0
  0,0,0,0,0,0,0,0,0,0,0,0,0,0,0,0/0,0,0,0,85,141,141,141,141,9,0,0,0,0,0,0
    /0,0,0,0,115,191,191,191,191,12,0,0,0,0,0,0/0,0,0,0,49,82,82,82,82,5,0,0,0,0,0,0
    /0,0,0,0,0,0,0,0,0,0,0,0,0,0,0,0
  0,0,0,0,0,0,0,0,0,0,0,0,0,0,0,0/0,0,0,0,24,141,141,141,141,70,0,0,0,0,0,0
    /0,0,0,0,32,191,191,191,191,94,0,0,0,0,0,0/0,0,0,0,14,82,82,82,82,40,0,0,0,0,0,0
    /0,0,0,0,0,0,0,0,0,0,0,0,0,0,0,0
  0,0,0,0,0,0,0,0,0,0,0,0,0,0,0,0/0,0,0,0,0,104,141,141,141,130,0,0,0,0,0,0
    /0,0,0,0,0,141,191,191,191,176,0,0,0,0,0,0/0,0,0,0,0,61,82,82,82,76,0,0,0,0,0,0
    /0,0,0,0,0,0,0,0,0,0,0,0,0,0,0,0
  0,0,0,0,0,0,0,0,0,0,0,0,0,0,0,0/0,0,0,0,0,43,141,141,141,141,50,0,0,0,0,0
    /0,0,0,0,0,59,191,191,191,191,68,0,0,0,0,0/0,0,0,0,0,25,82,82,82,82,29,0,0,0,0,0
    /0,0,0,0,0,0,0,0,0,0,0,0,0,0,0,0
  0,0,0,0,0,0,0,0,0,0,0,0,0,0,0,0/0,0,0,0,0,0,124,141,141,141,111,0,0,0,0,0
    /0,0,0,0,0,0,167,191,191,191,150,0,0,0,0,0/0,0,0,0,0,0,72,82,82,82,65,0,0,0,0,0
    /0,0,0,0,0,0,0,0,0,0,0,0,0,0,0,0
  0,0,0,0,0,0,0,0,0,0,0,0,0,0,0,0/0,0,0,0,0,0,63,141,141,141,141,31,0,0,0,0
    /0,0,0,0,0,0,85,191,191,191,191,42,0,0,0,0/0,0,0,0,0,0,36,82,82,82,82,18,0,0,0,0
    /0,0,0,0,0,0,0,0,0,0,0,0,0,0,0,0
  """

// A sign swings right, and turns between frames 6 and 7. Every frame is good.
pub const swing = """
  0,0,0,0,0,0,0,0/0,0,149,200,200,51,0,0/0,0,149,200,200,51,0,0/0,0,0,0,0,0,0,0
  0,0,0,0,0,0,0,0/0,0,97,200,200,103,0,0/0,0,97,200,200,103,0,0/0,0,0,0,0,0,0,0
  0,0,0,0,0,0,0,0/0,0,53,200,200,147,0,0/0,0,53,200,200,147,0,0/0,0,0,0,0,0,0,0
  0,0,0,0,0,0,0,0/0,0,18,200,200,182,0,0/0,0,18,200,200,182,0,0/0,0,0,0,0,0,0,0
  0,0,0,0,0,0,0,0/0,0,0,194,200,200,6,0/0,0,0,194,200,200,6,0/0,0,0,0,0,0,0,0
  0,0,0,0,0,0,0,0/0,0,0,182,200,200,18,0/0,0,0,182,200,200,18,0/0,0,0,0,0,0,0,0
  0,0,0,0,0,0,0,0/0,0,0,182,200,200,18,0/0,0,0,182,200,200,18,0/0,0,0,0,0,0,0,0
  0,0,0,0,0,0,0,0/0,0,0,194,200,200,6,0/0,0,0,194,200,200,6,0/0,0,0,0,0,0,0,0
  0,0,0,0,0,0,0,0/0,0,18,200,200,182,0,0/0,0,18,200,200,182,0,0/0,0,0,0,0,0,0,0
  0,0,0,0,0,0,0,0/0,0,53,200,200,147,0,0/0,0,53,200,200,147,0,0/0,0,0,0,0,0,0,0
  0,0,0,0,0,0,0,0/0,0,97,200,200,103,0,0/0,0,97,200,200,103,0,0/0,0,0,0,0,0,0,0
  0,0,0,0,0,0,0,0/0,0,149,200,200,51,0,0/0,0,149,200,200,51,0,0/0,0,0,0,0,0,0,0
  """

// The sign turns at frame 6. Frame 7 repeats it, and then the sign catches up.
pub const frozen_swing = """
  0,0,0,0,0,0,0,0/0,0,122,200,200,78,0,0/0,0,122,200,200,78,0,0/0,0,0,0,0,0,0,0
  0,0,0,0,0,0,0,0/0,0,74,200,200,126,0,0/0,0,74,200,200,126,0,0/0,0,0,0,0,0,0,0
  0,0,0,0,0,0,0,0/0,0,34,200,200,166,0,0/0,0,34,200,200,166,0,0/0,0,0,0,0,0,0,0
  0,0,0,0,0,0,0,0/0,0,4,200,200,196,0,0/0,0,4,200,200,196,0,0/0,0,0,0,0,0,0,0
  0,0,0,0,0,0,0,0/0,0,0,186,200,200,14,0/0,0,0,186,200,200,14,0/0,0,0,0,0,0,0,0
  0,0,0,0,0,0,0,0/0,0,0,180,200,200,20,0/0,0,0,180,200,200,20,0/0,0,0,0,0,0,0,0
  0,0,0,0,0,0,0,0/0,0,0,180,200,200,20,0/0,0,0,180,200,200,20,0/0,0,0,0,0,0,0,0
  0,0,0,0,0,0,0,0/0,0,4,200,200,196,0,0/0,0,4,200,200,196,0,0/0,0,0,0,0,0,0,0
  0,0,0,0,0,0,0,0/0,0,34,200,200,166,0,0/0,0,34,200,200,166,0,0/0,0,0,0,0,0,0,0
  0,0,0,0,0,0,0,0/0,0,74,200,200,126,0,0/0,0,74,200,200,126,0,0/0,0,0,0,0,0,0,0
  0,0,0,0,0,0,0,0/0,0,122,200,200,78,0,0/0,0,122,200,200,78,0,0/0,0,0,0,0,0,0,0
  0,0,0,0,0,0,0,0/0,0,178,200,200,22,0,0/0,0,178,200,200,22,0,0/0,0,0,0,0,0,0,0
  """

// Frames 6 and 7 are equal, and both too bright.
pub const bright_pair = """
  25,28,31,27,30/30,26,29,25,28/28,31,27,30,26/26,29,25,28,31
  26,28,32,27,31/30,27,29,26,28/29,31,28,30,27/26,30,25,29,31
  25,28,31,27,30/30,26,29,25,28/28,31,27,30,26/26,29,25,28,31
  26,28,32,27,31/30,27,29,26,28/29,31,28,30,27/26,30,25,29,31
  25,28,31,27,30/30,26,29,25,28/28,31,27,30,26/26,29,25,28,31
  86,88,92,87,91/90,87,89,86,88/89,91,88,90,87/86,90,85,89,91
  86,88,92,87,91/90,87,89,86,88/89,91,88,90,87/86,90,85,89,91
  26,28,32,27,31/30,27,29,26,28/29,31,28,30,27/26,30,25,29,31
  25,28,31,27,30/30,26,29,25,28/28,31,27,30,26/26,29,25,28,31
  26,28,32,27,31/30,27,29,26,28/29,31,28,30,27/26,30,25,29,31
  25,28,31,27,30/30,26,29,25,28/28,31,27,30,26/26,29,25,28,31
  26,28,32,27,31/30,27,29,26,28/29,31,28,30,27/26,30,25,29,31
  """

// A pan over a night city, at three quarters of a tile a frame. Every frame is good.
pub const city = """
  60,0,0,0,140,0,0,0/200,160,160,0,200,0,200,120
    /80,160,120,80,0,140,80,100/0,0,100,60,0,80,0,140
  15,0,0,105,35,0,0,135/170,160,40,150,50,150,140,180
    /140,130,90,20,105,95,95,115/0,75,70,15,60,20,105,80
  0,0,70,70,0,0,90,170/160,80,100,100,100,160,160,180
    /140,100,40,70,110,90,110,90/50,80,30,40,40,70,100,120
  0,35,105,0,0,45,175,170/120,50,150,50,180,140,190,170
    /110,60,35,125,85,105,105,60/90,45,20,60,35,120,90,160
  0,140,0,0,0,180,160,200/0,200,0,200,120,200,160,200
    /80,0,140,80,100,120,60,60/60,0,80,0,140,60,180,100
  105,35,0,0,135,165,190,95/150,50,150,140,180,170,190,200
    /20,105,95,95,115,75,60,15/15,60,20,105,80,150,120,115
  70,0,0,90,170,180,130,110/100,100,160,160,180,180,200,100
    /70,110,90,110,90,60,30,0/40,40,70,100,120,140,110,60
  0,0,45,175,170,165,85,160/50,180,140,190,170,200,150,50
    /125,85,105,105,60,45,0,0/60,35,120,90,160,105,90,20
  0,0,180,160,200,60,160,160/200,120,200,160,200,200,0,200
    /80,100,120,60,60,0,0,0/0,140,60,180,100,120,0,80
  0,135,165,190,95,135,160,175/140,180,170,190,200,50,150,140
    /95,115,75,60,15,0,0,0/105,80,150,120,115,30,60,20
  90,170,180,130,110,160,170,140/160,180,180,200,100,100,160,110
    /110,90,60,30,0,0,0,0/100,120,140,110,60,40,40,50
  175,170,165,85,160,165,160,105/190,170,200,150,50,180,115,110
    /105,60,45,0,0,0,0,0/90,160,105,90,20,60,25,120
  160,200,60,160,160,180,100,120/160,200,200,0,200,120,100,140
    /60,60,0,0,0,0,0,0/180,100,120,0,80,0,100,180
  190,95,135,160,175,120,115,30/190,200,50,150,140,105,130,185
    /60,15,0,0,0,0,0,0/120,115,30,60,20,75,160,165
  130,110,160,170,140,110,60,0/200,100,100,160,110,120,170,100
    /30,0,0,0,0,0,0,80/110,60,40,40,50,140,170,80
  85,160,165,160,105,90,0,0/150,50,180,115,110,155,150,45
    /0,0,0,0,0,0,40,120/90,20,60,25,120,175,120,35
  """

// Twenty frames of random values, from the middle of a slow pan.
pub const noise = """
  109,74,59,235,156,182,150,110/192,156,204,176,218,123,56,55
    /190,59,174,166,34,205,27,224/218,70,191,192,49,178,49,235
  170,25,84,72,193,179,230,40/119,27,71,139,26,66,173,148
    /72,159,211,21,210,184,100,56/245,99,41,42,220,162,210,192
  29,184,53,129,178,207,126,137/24,122,107,221,149,198,122,61
    /220,213,108,42,140,137,202,160/139,155,108,31,34,242,218,89
  116,147,223,61,73,26,47,22/56,141,253,183,109,115,183,96
    /37,218,165,46,36,42,246,45/167,248,28,111,132,236,64,80
  84,135,39,99,37,22,86,47/93,195,28,167,51,207,193,69
    /220,189,37,116,185,237,60,79/202,247,42,41,197,94,111,226
  229,114,158,222,73,141,157,243/27,36,95,214,218,51,237,144
    /248,240,41,249,132,56,129,37/196,148,45,73,139,203,84,45
  103,121,127,101,140,112,29,118/25,44,82,247,133,149,236,232
    /153,74,143,104,246,27,108,182/161,151,199,76,218,235,28,98
  149,51,187,91,241,65,199,59/247,226,45,173,71,140,220,56
    /71,37,34,137,58,50,184,88/100,99,218,84,172,240,154,86
  35,117,46,197,140,31,30,193/56,193,168,139,221,162,155,114
    /78,52,119,108,202,83,114,243/166,176,182,234,68,201,35,80
  137,82,170,77,131,248,40,94/179,40,56,214,251,95,64,249
    /97,162,163,169,236,247,183,214/207,171,121,73,82,239,185,44
  77,138,58,213,74,150,238,113/248,192,149,168,158,105,255,115
    /252,221,26,80,132,212,61,165/106,205,238,199,65,199,123,217
  250,32,191,134,242,116,236,57/254,117,63,101,168,28,111,22
    /36,60,74,84,203,118,222,232/231,243,155,178,228,148,53,142
  165,230,127,187,241,142,193,191/222,28,59,255,196,81,195,59
    /105,124,74,52,139,172,95,175/251,33,85,41,179,117,123,78
  235,52,151,133,246,109,125,156/110,235,227,190,33,253,149,161
    /147,141,239,84,53,255,81,85/123,231,108,22,82,74,24,230
  41,244,55,194,218,196,91,102/190,247,176,147,111,115,189,121
    /146,168,169,29,74,186,154,217/32,74,138,196,66,200,116,92
  247,152,131,143,201,253,119,74/108,35,171,254,68,199,69,239
    /151,110,27,56,232,64,165,151/124,188,49,178,34,70,179,64
  30,159,24,141,250,88,249,170/228,24,193,141,162,109,250,174
    /191,181,148,211,165,153,52,151/56,158,120,199,159,106,142,71
  157,68,171,243,29,126,103,87/226,248,209,118,225,44,135,130
    /37,150,108,106,43,177,51,28/224,93,164,191,199,235,57,125
  72,240,243,25,219,188,180,22/215,109,210,146,199,191,99,178
    /248,230,234,43,171,219,92,30/196,152,247,79,40,156,219,172
  92,156,82,210,130,98,231,207/222,177,63,112,76,207,22,206
    /59,92,168,179,140,151,158,161/45,91,24,153,89,77,84,242
  """
