{"repairs":[{"holes":[{"center":{"x":-120,"y":462},"radius":17},{"center":{"x":-98,"y":519},"radius":17},{"center":{"x":-38,"y":485},"radius":18},{"center":{"x":3,"y":664},"radius":12},{"center":{"x":-3,"y":736},"radius":17}],"sewn":[{"id":0,"fabric":"green_felt","corners":[{"x":-169,"y":542},{"x":-155,"y":410},{"x":24,"y":458},{"x":-46,"y":579}],"at":{"x":-85,"y":494},"degrees":0,"stitches":[[-164,539,-174,545],[-161,525,-173,523],[-159,508,-171,506],[-157,490,-169,488],[-156,471,-168,471],[-154,455,-166,453],[-152,437,-162,436],[-152,421,-158,421],[-147,416,-144,406],[-130,423,-128,411],[-114,428,-110,416],[-96,432,-92,420],[-78,437,-76,425],[-62,441,-58,429],[-44,446,-42,434],[-28,451,-24,439],[-11,455,-7,443],[8,460,10,448],[17,461,29,459],[9,472,19,478],[0,487,10,493],[-9,503,1,509],[-17,518,-7,524],[-26,533,-16,539],[-35,549,-25,555],[-44,564,-34,570],[-50,572,-50,584],[-65,567,-69,579],[-82,562,-86,574],[-99,556,-103,568],[-116,551,-120,563],[-133,546,-137,558],[-150,541,-154,553]]},{"id":1,"fabric":"red_gingham","corners":[{"x":-44,"y":758},{"x":-39,"y":616},{"x":36,"y":632},{"x":43,"y":826}],"at":{"x":1,"y":711},"degrees":0,"stitches":[[-39,755,-49,761],[-37,741,-49,741],[-37,723,-49,723],[-36,706,-48,706],[-36,688,-48,688],[-35,671,-47,671],[-34,653,-46,653],[-34,636,-46,636],[-34,622,-44,616],[-25,625,-23,613],[-8,629,-6,617],[9,632,11,620],[26,636,28,624],[30,641,42,639],[31,657,43,657],[32,675,44,675],[32,692,44,692],[33,710,45,710],[33,727,45,727],[34,745,46,745],[35,762,47,762],[35,779,47,779],[36,797,48,797],[41,814,49,814],[39,820,35,827],[29,807,21,817],[15,796,7,806],[1,785,-7,795],[-13,774,-21,784],[-26,764,-34,774]]}],"thread_used":63,"hearts":3},{"holes":[{"center":{"x":14,"y":554},"radius":12},{"center":{"x":67,"y":574},"radius":16},{"center":{"x":114,"y":612},"radius":15},{"center":{"x":-226,"y":457},"radius":14},{"center":{"x":-283,"y":481},"radius":12},{"center":{"x":78,"y":138},"radius":13},{"center":{"x":35,"y":99},"radius":13}],"sewn":[{"id":0,"fabric":"navy_corduroy","corners":[{"x":-54,"y":596},{"x":5,"y":502},{"x":172,"y":573},{"x":198,"y":655},{"x":157,"y":669}],"at":{"x":76,"y":590},"degrees":0,"stitches":[[-48,594,-60,598],[-39,584,-49,578],[-30,569,-40,563],[-20,553,-30,547],[-11,538,-21,532],[-1,523,-11,517],[7,510,-1,500],[16,514,20,502],[33,520,37,510],[49,528,53,516],[66,535,70,523],[82,542,86,530],[99,549,103,537],[115,556,119,544],[132,563,136,551],[148,569,152,559],[164,576,170,566],[170,587,182,583],[175,604,187,600],[181,621,193,617],[186,638,198,634],[191,652,203,654],[181,654,185,666],[164,660,168,672],[151,660,147,672],[134,654,130,666],[117,649,113,661],[100,643,96,655],[83,637,79,649],[67,631,63,643],[50,625,46,637],[33,619,29,631],[16,613,12,625],[-1,608,-5,620],[-18,602,-22,614],[-35,596,-39,608]]},{"id":1,"fabric":"red_gingham","corners":[{"x":-328,"y":450},{"x":-231,"y":415},{"x":-195,"y":436},{"x":-185,"y":472},{"x":-252,"y":519},{"x":-307,"y":510}],"at":{"x":-256,"y":467},"degrees":0,"stitches":[[-321,454,-333,452],[-310,450,-314,438],[-293,444,-297,432],[-277,438,-281,426],[-260,432,-264,420],[-244,426,-248,414],[-231,422,-229,410],[-218,429,-212,419],[-204,438,-196,428],[-198,450,-186,446],[-193,465,-181,463],[-197,472,-189,482],[-211,482,-203,492],[-225,492,-217,502],[-240,502,-232,512],[-252,511,-248,523],[-266,511,-268,523],[-283,508,-285,520],[-299,505,-303,517],[-305,497,-317,501],[-310,481,-322,485],[-316,464,-328,468]]},{"id":2,"fabric":"rose_felt","corners":[{"x":-2,"y":93},{"x":22,"y":64},{"x":76,"y":73},{"x":129,"y":145},{"x":79,"y":184},{"x":12,"y":132}],"at":{"x":61,"y":120},"degrees":0,"stitches":[[4,94,-8,92],[14,83,4,75],[24,71,18,61],[36,73,38,61],[54,75,56,63],[70,78,74,66],[79,88,89,80],[90,102,100,94],[100,116,110,110],[111,131,121,123],[120,143,132,139],[115,148,123,158],[101,159,109,169],[87,170,95,180],[78,177,76,189],[67,167,59,177],[53,156,45,166],[39,145,31,155],[25,134,17,144],[15,124,5,128],[10,108,-2,112]]}],"thread_used":79,"hearts":2},{"holes":[{"center":{"x":-112,"y":657},"radius":15},{"center":{"x":-101,"y":593},"radius":19},{"center":{"x":-105,"y":536},"radius":17},{"center":{"x":36,"y":523},"radius":12},{"center":{"x":84,"y":489},"radius":18},{"center":{"x":124,"y":546},"radius":12},{"center":{"x":-162,"y":797},"radius":13},{"center":{"x":-226,"y":809},"radius":18}],"sewn":[{"id":0,"fabric":"navy_corduroy","corners":[{"x":-168,"y":605},{"x":-138,"y":493},{"x":-77,"y":504},{"x":-55,"y":565},{"x":-71,"y":694},{"x":-134,"y":701}],"at":{"x":-109,"y":598},"degrees":0,"stitches":[[-162,605,-174,605],[-157,590,-169,586],[-153,572,-165,568],[-148,554,-160,552],[-143,538,-155,534],[-139,520,-151,516],[-134,503,-146,499],[-129,497,-128,489],[-112,504,-110,492],[-94,507,-92,495],[-81,509,-73,501],[-76,524,-64,520],[-70,541,-58,537],[-64,558,-52,554],[-62,572,-50,574],[-64,590,-52,592],[-66,608,-54,610],[-69,626,-57,628],[-71,643,-59,645],[-73,661,-61,663],[-75,679,-63,681],[-77,688,-73,700],[-94,690,-92,702],[-111,692,-109,704],[-126,694,-125,702],[-132,688,-144,692],[-138,671,-150,675],[-144,654,-156,658],[-150,637,-162,641],[-156,620,-168,624]]},{"id":1,"fabric":"rose_felt","corners":[{"x":-3,"y":542},{"x":2,"y":492},{"x":85,"y":445},{"x":123,"y":450},{"x":163,"y":561},{"x":107,"y":593}],"at":{"x":82,"y":519},"degrees":0,"stitches":[[2,539,-8,545],[5,526,-7,524],[6,507,-6,507],[8,495,0,487],[22,487,16,477],[37,479,31,469],[52,470,46,460],[67,462,61,452],[83,453,77,443],[95,452,97,440],[112,455,114,443],[121,459,131,455],[125,476,137,472],[131,492,143,488],[137,508,149,504],[143,525,155,521],[149,541,161,537],[155,556,167,554],[150,562,156,572],[135,570,141,580],[120,579,126,589],[108,587,108,599],[95,581,89,591],[78,574,74,584],[62,566,58,576],[47,559,41,569],[31,551,27,563],[15,544,11,554]]},{"id":2,"fabric":"blue_gingham","corners":[{"x":-269,"y":802},{"x":-240,"y":768},{"x":-166,"y":756},{"x":-126,"y":779},{"x":-119,"y":831},{"x":-250,"y":856}],"at":{"x":-194,"y":805},"degrees":0,"stitches":[[-263,803,-275,801],[-252,792,-262,784],[-241,779,-251,771],[-230,773,-232,761],[-213,770,-215,758],[-195,767,-197,755],[-178,764,-180,752],[-164,764,-160,752],[-149,772,-143,762],[-135,781,-127,771],[-130,792,-118,790],[-128,809,-116,807],[-126,825,-114,827],[-133,827,-131,839],[-150,831,-148,843],[-168,834,-166,846],[-185,837,-183,849],[-202,841,-200,853],[-220,844,-218,856],[-237,847,-235,859],[-246,848,-256,856],[-251,834,-263,838],[-257,817,-269,821]]}],"thread_used":81,"hearts":3}],"bench":{"sewn":[{"id":0,"fabric":"navy_corduroy","corners":[{"x":-184,"y":565},{"x":-175,"y":511},{"x":70,"y":537},{"x":70,"y":633},{"x":-68,"y":658},{"x":-120,"y":641}],"at":{"x":-53,"y":582},"degrees":0,"stitches":[[-178,563,-190,567],[-175,549,-187,547],[-172,531,-184,529],[-171,517,-179,509],[-160,519,-158,507],[-142,521,-140,509],[-125,522,-123,510],[-107,524,-105,512],[-89,526,-87,514],[-72,528,-70,516],[-54,530,-52,518],[-37,532,-35,520],[-19,534,-17,522],[0,536,0,524],[16,537,18,525],[34,539,36,527],[52,541,54,529],[66,541,74,533],[64,555,76,555],[64,573,76,573],[64,590,76,590],[64,608,76,608],[64,625,76,627],[59,629,61,641],[41,632,43,644],[24,635,26,647],[6,638,8,650],[-11,642,-9,654],[-29,645,-27,657],[-46,648,-44,660],[-64,651,-62,663],[-78,648,-82,660],[-94,643,-98,655],[-111,638,-115,648],[-122,629,-132,637],[-133,615,-143,623],[-145,602,-155,610],[-156,588,-166,596],[-168,575,-178,583]]}],"loose":[{"id":1,"fabric":"green_felt","corners":[{"x":-145,"y":98},{"x":-134,"y":87},{"x":130,"y":59},{"x":101,"y":165},{"x":-107,"y":162}],"degrees":90,"stitches":[]},{"id":2,"fabric":"red_gingham","corners":[{"x":199,"y":738},{"x":320,"y":747},{"x":355,"y":897},{"x":288,"y":911}],"degrees":105,"stitches":[]}]},"second_try":{"visit":0,"bench":{"sewn":[{"id":0,"fabric":"green_felt","corners":[{"x":-169,"y":542},{"x":-155,"y":410},{"x":24,"y":458},{"x":-46,"y":579}],"at":{"x":-85,"y":494},"degrees":0,"stitches":[[-164,539,-174,545],[-161,525,-173,523],[-159,508,-171,506],[-157,490,-169,488],[-156,471,-168,471],[-154,455,-166,453],[-152,437,-162,436],[-152,421,-158,421],[-147,416,-144,406],[-130,423,-128,411],[-114,428,-110,416],[-96,432,-92,420],[-78,437,-76,425],[-62,441,-58,429],[-44,446,-42,434],[-28,451,-24,439],[-11,455,-7,443],[8,460,10,448],[17,461,29,459],[9,472,19,478],[0,487,10,493],[-9,503,1,509],[-17,518,-7,524],[-26,533,-16,539],[-35,549,-25,555],[-44,564,-34,570],[-50,572,-50,584],[-65,567,-69,579],[-82,562,-86,574],[-99,556,-103,568],[-116,551,-120,563],[-133,546,-137,558],[-150,541,-154,553]]},{"id":1,"fabric":"red_gingham","corners":[{"x":-44,"y":758},{"x":-39,"y":616},{"x":36,"y":632},{"x":43,"y":826}],"at":{"x":1,"y":711},"degrees":0,"stitches":[[-39,755,-49,761],[-37,741,-49,741],[-37,723,-49,723],[-36,706,-48,706],[-36,688,-48,688],[-35,671,-47,671],[-34,653,-46,653],[-34,636,-46,636],[-34,622,-44,616],[-25,625,-23,613],[-8,629,-6,617],[9,632,11,620],[26,636,28,624],[30,641,42,639],[31,657,43,657],[32,675,44,675],[32,692,44,692],[33,710,45,710],[33,727,45,727],[34,745,46,745],[35,762,47,762],[35,779,47,779],[36,797,48,797],[41,814,49,814],[39,820,35,827],[29,807,21,817],[15,796,7,806],[1,785,-7,795],[-13,774,-21,784],[-26,764,-34,774]]}],"loose":[]}}}
