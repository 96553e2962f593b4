{"game":{"sampler":{"figures":[
{"placement":{"pattern":"sheep","left":0,"top":0,"is_mirrored":false},"paid":10,"stitched":88},
{"placement":{"pattern":"cornflower","left":14,"top":0,"is_mirrored":false},"paid":6,"stitched":46},
{"placement":{"pattern":"wheel","left":23,"top":0,"is_mirrored":false},"paid":14,"stitched":70},
{"placement":{"pattern":"marigold","left":36,"top":0,"is_mirrored":false},"paid":6,"stitched":51},
{"placement":{"pattern":"poppy","left":43,"top":0,"is_mirrored":false},"paid":8,"stitched":48},
{"placement":{"pattern":"hen","left":50,"top":0,"is_mirrored":false},"paid":16,"stitched":60},
{"placement":{"pattern":"heart","left":60,"top":0,"is_mirrored":false},"paid":20,"stitched":27},
{"placement":{"pattern":"hen","left":67,"top":0,"is_mirrored":false},"paid":24,"stitched":60},
{"placement":{"pattern":"sheep","left":77,"top":0,"is_mirrored":false},"paid":15,"stitched":88},
{"placement":{"pattern":"sheep","left":0,"top":10,"is_mirrored":false},"paid":20,"stitched":88},
{"placement":{"pattern":"beehive","left":77,"top":10,"is_mirrored":false},"paid":30,"stitched":73},
{"placement":{"pattern":"oak","left":36,"top":11,"is_mirrored":false},"paid":50,"stitched":77},
{"placement":{"pattern":"bramble","left":47,"top":11,"is_mirrored":false},"paid":60,"stitched":65},
{"placement":{"pattern":"sheepdog","left":60,"top":11,"is_mirrored":false},"paid":80,"stitched":72},
{"placement":{"pattern":"wheel","left":14,"top":12,"is_mirrored":false},"paid":21,"stitched":70},
{"placement":{"pattern":"bluebird","left":0,"top":20,"is_mirrored":false},"paid":40,"stitched":54},
{"placement":{"pattern":"fox","left":27,"top":22,"is_mirrored":false},"paid":250,"stitched":233},
{"placement":{"pattern":"moth","left":75,"top":21,"is_mirrored":false},"paid":150,"stitched":106},
{"placement":{"pattern":"cottage","left":0,"top":28,"is_mirrored":false},"paid":200,"stitched":240},
{"placement":{"pattern":"peacock","left":54,"top":32,"is_mirrored":false},"paid":900,"stitched":389},
{"placement":{"pattern":"hen","left":21,"top":40,"is_mirrored":false},"paid":32,"stitched":8}],
"needle":20,
"spools":[["cream",16],["brown",13],["blue",5],["green",3],["yellow",14],["red",15],["russet",16],["black",16],["pink",17],["violet",5],["teal",6],["gold",12]],
"supplied":[["cream",502],["brown",283],["blue",148],["green",180],["yellow",115],["red",167],["russet",180],["black",138],["pink",66],["violet",78],["teal",198],["gold",96]]},
"pantry":{"pennies":3484,"shelves":[["wool",8],["blue_dye",1],["yellow_dye",8],["red_dye",9],["oak_dye",11],["berry_dye",12],["silk",8]]},
"ticks":15160},"tab":"a tab","cloth":"second","given_up":["first"]}
