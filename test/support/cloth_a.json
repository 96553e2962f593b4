{"game":{"sampler":{"figures":[{"placement":{"pattern":"sheep","left":31,"top":25,"is_mirrored":false},"paid":0,"stitched":88},{"placement":{"pattern":"sheep","left":68,"top":3,"is_mirrored":false},"paid":0,"stitched":88},{"placement":{"pattern":"cornflower","left":75,"top":14,"is_mirrored":false},"paid":0,"stitched":46},{"placement":{"pattern":"wheel","left":5,"top":40,"is_mirrored":false},"paid":0,"stitched":70},{"placement":{"pattern":"marigold","left":46,"top":43,"is_mirrored":false},"paid":0,"stitched":51},{"placement":{"pattern":"poppy","left":55,"top":27,"is_mirrored":false},"paid":0,"stitched":48},{"placement":{"pattern":"hen","left":35,"top":6,"is_mirrored":false},"paid":0,"stitched":60},{"placement":{"pattern":"hen","left":54,"top":7,"is_mirrored":false},"paid":0,"stitched":60},{"placement":{"pattern":"oak","left":12,"top":8,"is_mirrored":false},"paid":0,"stitched":77},{"placement":{"pattern":"bramble","left":11,"top":26,"is_mirrored":false},"paid":0,"stitched":65}],"spools":[["red",100],["cream",20],["green",50],["brown",50]],"supplied":[["cream",248],["brown",210],["blue",44],["green",171],["yellow",51],["red",149],["russet",0],["black",0],["pink",0],["violet",0],["teal",0],["gold",0]]},"pantry":{"pennies":500,"shelves":[]},"ticks":0},"tab":"","cloth":"A","given_up":[]}
