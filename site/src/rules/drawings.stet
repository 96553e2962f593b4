// The patterns, drawn square by square. A letter is a cross in the color that has that letter in
// threads.stet, and a dot is bare cloth. A capital marks a part that moves once the figure is
// alive.

pub const sheep = """
  .........CCC..
  ..cc.cc.CCCCC.
  .ccccccBBBBBBB
  ccccccccBCBCB.
  ccccccccBBBBB.
  cccccccccBBB..
  .cccccccccc...
  ..cc.ccc.cc...
  ..b.b...b.b...
  ..b.b...b.b...
  """

pub const cornflower = """
  ..u.u.u..
  u..uuu..u
  .uuucuuu.
  ..ucucu..
  .uuucuuu.
  u..uuu..u
  ..u.g.u..
  ....g....
  .g..g..g.
  ..g.g.g..
  ...ggg...
  ....g....
  """

pub const wheel = """
  ..bbbbb....c.
  .b..C..b..ccc
  b...C...b.ccc
  b...C...b.ccc
  bCCCuCCCb..b.
  b...C...b..b.
  b...C...b.uuu
  .b..C..b...b.
  ..bbbbb....b.
  .bbbbbbbbbbbb
  ..b........b.
  .b..........b
  """

pub const marigold = """
  .y.y.y.
  yyyyyyy
  .yybyy.
  yybbbyy
  .yybyy.
  yyyyyyy
  .y.g.y.
  g..g..g
  gg.g.gg
  .ggggg.
  ...g...
  """

pub const poppy = """
  .rr.rr.
  rrrrrrr
  rrrbrrr
  rrbbbrr
  .rrrrr.
  ..rrr..
  ...g..g
  g..g.gg
  gg.ggg.
  .ggg...
  ...g...
  """

pub const hen = """
  ......RRR.
  ......CCC.
  b.....CBCY
  bb....CCR.
  cbb..cccR.
  ccccccccc.
  .ccbbbccc.
  .cccbbccc.
  ..cccccc..
  ....y.y...
  ....yyyy..
  """

pub const heart = """
  .RR.RR.
  RCRRRRR
  RRRRRRR
  .RRRRR.
  ..RRR..
  ...R...
  """

pub const beehive = """
  .C.......C.
  YBY.....YBY
  ....yyy....
  ...yyyyy...
  ..bbbbbbb..
  ..yyyyyyy..
  .yyyyyyyyy.
  .bbbbbbbbb.
  .yyyy.yyyy.
  .yyy...yyy.
  bbbbbbbbbbb
  """

pub const oak = """
  ...ggggg...
  .ggggggggg.
  .gbgggggbg.
  ggyggbggygg
  gggggyggggg
  gggbgggbggg
  .ggygggygg.
  ..g.bbb.g..
  .....b.....
  .....b.....
  ...gbbbg...
  """

pub const bramble = """
  ......c......
  .....cyc.....
  ...gg.c.gg...
  ..g.ggbgg.g..
  .gbbbbbbbbbg.
  .b...gbg...b.
  rur...b...rur
  uru.g.b.g.uru
  rur.ggbgg.rur
  .u....b....u.
  .....bbb.....
  """

pub const bluebird = """
  .UU.....uu..
  .UUU...uucu.
  ..UUU..uuuuy
  ..UUUUuuoo..
  uu.uuuuooo..
  .uuuuuccoo..
  uu..ccccc...
  ......b.b...
  """

pub const sheepdog = """
  ..........k.k..
  C.........kkk..
  CK........kckkk
  .K........kkccc
  .KK.......rrr..
  ..kkkkkkkkccc..
  ..kkkkkkkkccc..
  ..kkkkkkkkcc...
  ..kkk....kcc...
  ..k.k....k.c...
  ..c.cc...c.cc..
  """

pub const moth = """
  .....k...k.....
  VVV...k.k...VVV
  VPPVV..k..VVPPV
  VPYPPV.k.VPPYPV
  VPPPPPVkVPPPPPV
  .VVPPPVkVPPPVV.
  ...VVVVkVVVV...
  ..VPPPVkVPPPV..
  ..VPYPVkVPYPV..
  ..VPPV.k.VPPV..
  ...VV.....VV...
  """

pub const cottage = """
  ..............CC.C...
  .............C..C....
  .............bb......
  ....rrrrrrrrrbbrr....
  ...rrrrrrrrrrrrrrr...
  ..rrorrrorrrorrrorr..
  .rrrrrrrrrrrrrrrrrrr.
  rrorrrorrrorrrorrrorr
  ..ccccccccccccccccc..
  ..cckkkccccccckkkcc..
  ..cckykccuuucckykcc..
  ..cckkkccuuucckkkcc..
  .pcccccccuuyccccccc.p
  pgpccccccuuuccccccpg.
  .gpgcccccuuuccccpgpgp
  ggggggggbbbbbgggggggg
  """

pub const fox = """
  ..................k.....k..
  .CC...............kk...kk..
  CCCC..............oko.oko..
  CCCCO.............ooooooo..
  CCOOOO...........ooooooooo.
  .OOOOOO..........ookoookoo.
  .OOOOOO.........ccooooooocc
  .OOOOOO..........cccoooccc.
  ..OOOOO..oooooooooccckccc..
  ..OOOOOoooooooooooocccco...
  ...OOOOooooooooooooccccc...
  .....OOoooooooooooocccc....
  .......oooooccccoooocc.....
  .......oooo......oo.oo.....
  ......ooo.oo.....oo.oo.....
  ......kk..kk.....kk.kk.....
  ......kk..kk.....kk.kk.....
  ......kkk.kkk....kk.kkk....
  """

pub const peacock = """
  .............TTT.............
  ............TTSTT............
  .......TTT.TTSVSTT.TTT.......
  ......TTSTTTTTSTTTTTSTT......
  ......TSVSTTTTTTTTTSVST......
  ......TTSTTTTTTTTTTTSTT......
  ...TTTTTTTTTTTTTTTTTTTTTTT...
  ..TTSTTTTTTTvGvGvTTTTTTTSTT..
  ..TSVSTTTTGGGvvvGGGTTTTSVST..
  ..TTSTTTTGGSSuuuSSGGTTTTSTT..
  ...TTTTTGGSSuuucuSSGGTTTTT...
  .TTTTTTTGSSSuuuuukkSGTTTTTTT.
  TTSTTTTGGSSSSuuuSSSSGGTTTTSTT
  TSVSTTTGSSSSSuuuSSSSSGTTTSVST
  TTSTTTTGSSSSSuuuSSSSSGTTTTSTT
  .TTTTTTGSSSSuuuuuSSSSGTTTTTT.
  .....TTGGSSvuuuuuvSSGGTT.....
  ........GSSvuuuuuvSSG........
  ...........vvuuuvv...........
  ............vuuuv............
  .............uuu.............
  .............k.k.............
  .............k.k.............
  ............kk.kk............
  """
