{"pieces":[{"form":"flask","cells":[{"glass":19000000,"heat":725927,"shape":{"radius":1.4087381,"run":0.5591132,"bend":{"x":0,"y":0}},"stain":{"dye":{"r":0,"g":0,"b":0},"lace":0}},{"glass":23000000,"heat":787917,"shape":{"radius":1.5711317,"run":0.5591132,"bend":{"x":0,"y":0}},"stain":{"dye":{"r":0,"g":0,"b":0},"lace":0}},{"glass":32000000,"heat":845783,"shape":{"radius":1.8164496,"run":0.55911314,"bend":{"x":0,"y":0}},"stain":{"dye":{"r":0,"g":0,"b":0},"lace":0}},{"glass":44000000,"heat":899312,"shape":{"radius":2.123961,"run":0.55911326,"bend":{"x":0,"y":0}},"stain":{"dye":{"r":0,"g":0,"b":0},"lace":0}},{"glass":61000000,"heat":948258,"shape":{"radius":2.4729342,"run":0.559113,"bend":{"x":0,"y":0}},"stain":{"dye":{"r":0,"g":0,"b":0},"lace":0}},{"glass":82000000,"heat":992340,"shape":{"radius":2.8426385,"run":0.55911326,"bend":{"x":0,"y":0}},"stain":{"dye":{"r":0,"g":0,"b":0},"lace":0}},{"glass":104000000,"heat":1031223,"shape":{"radius":3.2123432,"run":0.559113,"bend":{"x":0,"y":0}},"stain":{"dye":{"r":0,"g":0,"b":0},"lace":0}},{"glass":126000000,"heat":1064511,"shape":{"radius":3.5613165,"run":0.5591135,"bend":{"x":0,"y":0}},"stain":{"dye":{"r":0,"g":0,"b":0},"lace":0}},{"glass":145000000,"heat":1091722,"shape":{"radius":3.8688278,"run":0.559113,"bend":{"x":0,"y":0}},"stain":{"dye":{"r":0,"g":0,"b":0},"lace":0}},{"glass":158000000,"heat":1112257,"shape":{"radius":4.1141453,"run":0.559113,"bend":{"x":0,"y":0}},"stain":{"dye":{"r":0,"g":0,"b":0},"lace":0}},{"glass":164000000,"heat":1125353,"shape":{"radius":4.276539,"run":0.5591135,"bend":{"x":0,"y":0}},"stain":{"dye":{"r":0,"g":0,"b":0},"lace":0}},{"glass":165000000,"heat":1130000,"shape":{"radius":4.335277,"run":0.559113,"bend":{"x":0,"y":0}},"stain":{"dye":{"r":0,"g":0,"b":0},"lace":0}},{"glass":167000000,"heat":1130000,"shape":{"radius":4.298188,"run":0.56586695,"bend":{"x":0,"y":0}},"stain":{"dye":{"r":0,"g":0,"b":0},"lace":0}},{"glass":164000000,"heat":1130000,"shape":{"radius":4.1875563,"run":0.55618525,"bend":{"x":0,"y":0}},"stain":{"dye":{"r":0,"g":0,"b":0},"lace":0}},{"glass":158000000,"heat":1130000,"shape":{"radius":4.005274,"run":0.53698635,"bend":{"x":0,"y":0}},"stain":{"dye":{"r":0,"g":0,"b":0},"lace":0}},{"glass":150000000,"heat":1130000,"shape":{"radius":3.75446,"run":0.50860023,"bend":{"x":0,"y":0}},"stain":{"dye":{"r":0,"g":0,"b":0},"lace":0}},{"glass":139000000,"heat":1130000,"shape":{"radius":3.4394064,"run":0.4715109,"bend":{"x":0,"y":0}},"stain":{"dye":{"r":0,"g":0,"b":0},"lace":0}},{"glass":126000000,"heat":1130000,"shape":{"radius":3.0655038,"run":0.4263544,"bend":{"x":0,"y":0}},"stain":{"dye":{"r":0,"g":0,"b":0},"lace":0}},{"glass":110000000,"heat":1130000,"shape":{"radius":2.6391494,"run":0.37390232,"bend":{"x":0,"y":0}},"stain":{"dye":{"r":0,"g":0,"b":0},"lace":0}},{"glass":93000000,"heat":1130000,"shape":{"radius":2.1676385,"run":0.31505394,"bend":{"x":0,"y":0}},"stain":{"dye":{"r":0,"g":0,"b":0},"lace":0}},{"glass":74000000,"heat":1130000,"shape":{"radius":1.6590388,"run":0.25081348,"bend":{"x":0,"y":0}},"stain":{"dye":{"r":0,"g":0,"b":0},"lace":0}},{"glass":54000000,"heat":1130000,"shape":{"radius":1.1220523,"run":0.18228245,"bend":{"x":0,"y":0}},"stain":{"dye":{"r":0,"g":0,"b":0},"lace":0}},{"glass":33000000,"heat":1130000,"shape":{"radius":0.56586725,"run":0.11063194,"bend":{"x":0,"y":0}},"stain":{"dye":{"r":0,"g":0,"b":0},"lace":0}},{"glass":11000000,"heat":1130000,"shape":{"radius":0,"run":0.037089348,"bend":{"x":0,"y":0}},"stain":{"dye":{"r":0,"g":0,"b":0},"lace":0}}],"turn":2},{"form":"bottle","cells":[{"glass":18003546,"heat":474133,"shape":{"radius":1.4133686,"run":0.53048265,"bend":{"x":0.00067937654,"y":0.0009970339}},"stain":{"dye":{"r":0,"g":0,"b":0},"lace":0}},{"glass":22015594,"heat":482501,"shape":{"radius":1.5908948,"run":0.5239315,"bend":{"x":0.0009852006,"y":0.0022300812}},"stain":{"dye":{"r":0,"g":0,"b":0},"lace":0}},{"glass":29072872,"heat":499882,"shape":{"radius":1.8835738,"run":0.5119318,"bend":{"x":0.0004243332,"y":0.0023571579}},"stain":{"dye":{"r":9.244804e-8,"g":9.454912e-9,"b":6.303273e-9},"lace":0}},{"glass":40082649,"heat":525356,"shape":{"radius":2.3020284,"run":0.49761993,"bend":{"x":-0.00021053587,"y":0.00036119227}},"stain":{"dye":{"r":0.0009898358,"g":0.0001012332,"b":0.00006748876},"lace":0}},{"glass":53896630,"heat":553659,"shape":{"radius":2.8410883,"run":0.5266255,"bend":{"x":-0.000057381603,"y":0.00018710442}},"stain":{"dye":{"r":1.2267576,"g":0.12546383,"b":0.08364258},"lace":0}},{"glass":70502294,"heat":580588,"shape":{"radius":3.4359896,"run":0.661977,"bend":{"x":-0.00001056627,"y":0.00022837368}},"stain":{"dye":{"r":2.441178,"g":0.24966636,"b":0.16644423},"lace":0}},{"glass":43002256,"heat":605423,"shape":{"radius":3.7120314,"run":0.45012513,"bend":{"x":0.000041505715,"y":0.00017572129}},"stain":{"dye":{"r":3.1752796,"g":0.32474405,"b":0.2164963},"lace":0}},{"glass":45098373,"heat":627714,"shape":{"radius":3.948084,"run":0.5104645,"bend":{"x":0.00010452658,"y":0.00015926776}},"stain":{"dye":{"r":3.1897585,"g":0.326226,"b":0.21748336},"lace":0}},{"glass":50420002,"heat":647180,"shape":{"radius":4.1599193,"run":0.6329185,"bend":{"x":0.000010386096,"y":0.00007114036}},"stain":{"dye":{"r":3.615253,"g":0.3697416,"b":0.24649435},"lace":0}},{"glass":52676257,"heat":663866,"shape":{"radius":4.3792014,"run":0.70250577,"bend":{"x":0.000063677675,"y":0.00015913925}},"stain":{"dye":{"r":3.6598582,"g":0.37430382,"b":0.24953552},"lace":0}},{"glass":57332223,"heat":677950,"shape":{"radius":4.6473446,"run":0.789294,"bend":{"x":-0.00003513301,"y":0.000047783757}},"stain":{"dye":{"r":3.8302016,"g":0.39172512,"b":0.26115063},"lace":0}},{"glass":60418596,"heat":689720,"shape":{"radius":4.968021,"run":0.82830054,"bend":{"x":0.00006880876,"y":0.000014451644}},"stain":{"dye":{"r":3.8636591,"g":0.39514682,"b":0.26343074},"lace":0}},{"glass":65301902,"heat":699467,"shape":{"radius":5.286908,"run":0.88895166,"bend":{"x":0.000047920537,"y":0.00007732314}},"stain":{"dye":{"r":4.0209966,"g":0.41123796,"b":0.27415887},"lace":0}},{"glass":33408126,"heat":707435,"shape":{"radius":5.40439,"run":0.47191045,"bend":{"x":0.000022443453,"y":0.000033367687}},"stain":{"dye":{"r":4.0649543,"g":0.4157332,"b":0.27715528},"lace":0}},{"glass":33246547,"heat":713917,"shape":{"radius":5.4760375,"run":0.4849019,"bend":{"x":0.000024707186,"y":0.00003183083}},"stain":{"dye":{"r":4.0674987,"g":0.41598716,"b":0.27732778},"lace":0}},{"glass":33879301,"heat":719138,"shape":{"radius":5.4804907,"run":0.5063323,"bend":{"x":0.000028353948,"y":0.00003460143}},"stain":{"dye":{"r":4.2164626,"g":0.4312288,"b":0.28748587},"lace":0}},{"glass":33990798,"heat":723284,"shape":{"radius":5.3981233,"run":0.513162,"bend":{"x":0.00003170855,"y":0.00003774262}},"stain":{"dye":{"r":4.2240124,"g":0.43199962,"b":0.28800017},"lace":0}},{"glass":33989433,"heat":726520,"shape":{"radius":5.219377,"run":0.5105859,"bend":{"x":0.00003608649,"y":0.000042369174}},"stain":{"dye":{"r":4.2664976,"g":0.43634543,"b":0.29089665},"lace":0}},{"glass":34153428,"heat":729002,"shape":{"radius":4.9418807,"run":0.5092402,"bend":{"x":0.000042938773,"y":0.00004950098}},"stain":{"dye":{"r":4.2684083,"g":0.43653718,"b":0.29102716},"lace":0}},{"glass":34482097,"heat":730918,"shape":{"radius":4.578825,"run":0.5296972,"bend":{"x":0.000058004367,"y":0.000065058346}},"stain":{"dye":{"r":4.3544254,"g":0.44533864,"b":0.2968926},"lace":0}},{"glass":35444477,"heat":732484,"shape":{"radius":4.151766,"run":0.60404223,"bend":{"x":0.00009362881,"y":0.00010407737}},"stain":{"dye":{"r":4.358889,"g":0.44579434,"b":0.29719684},"lace":0}},{"glass":35738694,"heat":733925,"shape":{"radius":3.6796203,"run":0.69962066,"bend":{"x":0.0001576116,"y":0.00018579805}},"stain":{"dye":{"r":4.3870044,"g":0.4486696,"b":0.2991134},"lace":0}},{"glass":18492084,"heat":735396,"shape":{"radius":3.4104283,"run":0.39519924,"bend":{"x":0.00013496922,"y":0.00013807366}},"stain":{"dye":{"r":4.3870673,"g":0.44867674,"b":0.29911706},"lace":0}},{"glass":17552695,"heat":736917,"shape":{"radius":3.1428978,"run":0.3970181,"bend":{"x":0.00012928192,"y":0.00019466408}},"stain":{"dye":{"r":4.386308,"g":0.44859877,"b":0.29906526},"lace":0}},{"glass":17775940,"heat":738407,"shape":{"radius":2.8719106,"run":0.4202659,"bend":{"x":0.00019140996,"y":0.00023366352}},"stain":{"dye":{"r":4.3657427,"g":0.44649646,"b":0.29766414},"lace":0}},{"glass":17168263,"heat":739606,"shape":{"radius":2.6675603,"run":0.45496473,"bend":{"x":0.00021343971,"y":0.0003520998}},"stain":{"dye":{"r":4.3657427,"g":0.44649646,"b":0.29766414},"lace":0}},{"glass":32515219,"heat":740264,"shape":{"radius":2.7179313,"run":0.92168105,"bend":{"x":0.00044019052,"y":0.00066191825}},"stain":{"dye":{"r":4.36537,"g":0.44645795,"b":0.29763862},"lace":0}},{"glass":17644787,"heat":740107,"shape":{"radius":2.9713364,"run":0.44545212,"bend":{"x":0.00016974907,"y":0.000280537}},"stain":{"dye":{"r":4.356979,"g":0.44559944,"b":0.2970659},"lace":0}},{"glass":18197887,"heat":739554,"shape":{"radius":3.284152,"run":0.4028549,"bend":{"x":0.00012759675,"y":0.00014148238}},"stain":{"dye":{"r":4.3564925,"g":0.4455502,"b":0.2970328},"lace":0}},{"glass":18270512,"heat":738904,"shape":{"radius":3.6008742,"run":0.37311828,"bend":{"x":0.000073982366,"y":0.00011248928}},"stain":{"dye":{"r":4.355945,"g":0.44549674,"b":0.29699558},"lace":0}},{"glass":19339779,"heat":738395,"shape":{"radius":3.928268,"run":0.35863736,"bend":{"x":0.000065761844,"y":0.000054672106}},"stain":{"dye":{"r":4.355945,"g":0.44549578,"b":0.29699558},"lace":0}},{"glass":36756209,"heat":738097,"shape":{"radius":4.527433,"run":0.5750771,"bend":{"x":0.000056765395,"y":0.00006239741}},"stain":{"dye":{"r":1.4687514,"g":0.15021348,"b":0.10014217},"lace":0}},{"glass":36271479,"heat":737996,"shape":{"radius":5.094812,"run":0.44007584,"bend":{"x":0.00002315341,"y":0.000026303736}},"stain":{"dye":{"r":1.3821687,"g":0.14135839,"b":0.09423876},"lace":0}},{"glass":34869129,"heat":737996,"shape":{"radius":5.6085634,"run":0.34262615,"bend":{"x":0.000010966991,"y":0.000013548048}},"stain":{"dye":{"r":0.26934037,"g":0.027546179,"b":0.01836411},"lace":0}},{"glass":35222551,"heat":737995,"shape":{"radius":6.085734,"run":0.31267768,"bend":{"x":0.0000068788518,"y":0.000009131331}},"stain":{"dye":{"r":0.26932055,"g":0.027544148,"b":0.018362757},"lace":0}},{"glass":34309476,"heat":737920,"shape":{"radius":6.503964,"run":0.30796415,"bend":{"x":0.0000052943674,"y":0.000007088214}},"stain":{"dye":{"r":0.5303798,"g":1.5178405,"b":0.13508317},"lace":0}},{"glass":35012907,"heat":737746,"shape":{"radius":6.8799157,"run":0.33750337,"bend":{"x":0.000005033811,"y":0.000005913696}},"stain":{"dye":{"r":0.5321033,"g":1.5276843,"b":0.13585477},"lace":0}},{"glass":68013036,"heat":737495,"shape":{"radius":7.428462,"run":0.7575814,"bend":{"x":0.000008506771,"y":0.000010653881}},"stain":{"dye":{"r":0.68333846,"g":2.0893075,"b":0.18307884},"lace":0}},{"glass":67454246,"heat":737225,"shape":{"radius":7.7281823,"run":0.83423334,"bend":{"x":0.0000067959327,"y":0.000008324749}},"stain":{"dye":{"r":0.9843036,"g":3.0273337,"b":0.26491794},"lace":0}},{"glass":65534289,"heat":736961,"shape":{"radius":7.8235373,"run":0.84414107,"bend":{"x":0.0000052447454,"y":0.000006344325}},"stain":{"dye":{"r":1.0923079,"g":3.3608637,"b":0.29407784},"lace":0}},{"glass":63505138,"heat":736733,"shape":{"radius":7.7687697,"run":0.8267655,"bend":{"x":0.000004078586,"y":0.0000048758516}},"stain":{"dye":{"r":1.1320585,"g":3.4832602,"b":0.30478516},"lace":0}},{"glass":60599150,"heat":736554,"shape":{"radius":7.615327,"run":0.7912249,"bend":{"x":0.0000031774646,"y":0.0000037356044}},"stain":{"dye":{"r":1.1412646,"g":3.5115948,"b":0.30726433},"lace":0}},{"glass":57573389,"heat":736422,"shape":{"radius":7.3962784,"run":0.75619996,"bend":{"x":0.0000025065,"y":0.0000028675042}},"stain":{"dye":{"r":1.1426452,"g":3.5158339,"b":0.30763602},"lace":0}},{"glass":54262820,"heat":736332,"shape":{"radius":7.1317663,"run":0.72131294,"bend":{"x":0.0000019787783,"y":0.0000021618657}},"stain":{"dye":{"r":1.1430969,"g":3.5172167,"b":0.30775672},"lace":0}},{"glass":50801561,"heat":736275,"shape":{"radius":6.8254476,"run":0.6844751,"bend":{"x":0.0000015422348,"y":0.0000015575798}},"stain":{"dye":{"r":1.1760337,"g":3.6185586,"b":0.31662494},"lace":0}},{"glass":47152490,"heat":736262,"shape":{"radius":6.465381,"run":0.63674855,"bend":{"x":0.0000011545787,"y":0.0000010166474}},"stain":{"dye":{"r":1.1850688,"g":3.6463873,"b":0.31905708},"lace":0}},{"glass":43433419,"heat":736313,"shape":{"radius":6.0188613,"run":0.55899096,"bend":{"x":7.850116e-7,"y":5.2907546e-7}},"stain":{"dye":{"r":1.1862789,"g":3.6500885,"b":0.3193826},"lace":0}},{"glass":39402540,"heat":736442,"shape":{"radius":5.451007,"run":0.40291408,"bend":{"x":4.1308775e-7,"y":1.1439601e-7}},"stain":{"dye":{"r":1.1862391,"g":3.6499517,"b":0.31937107},"lace":0}},{"glass":34986841,"heat":736609,"shape":{"radius":4.794785,"run":0.16764343,"bend":{"x":-3.8291063e-8,"y":-1.454688e-7}},"stain":{"dye":{"r":1.1702735,"g":3.6008313,"b":0.3150738},"lace":0}},{"glass":30717757,"heat":736741,"shape":{"radius":4.121568,"run":0.073191635,"bend":{"x":-3.3481615e-7,"y":1.6578846e-7}},"stain":{"dye":{"r":1.1668555,"g":3.5903099,"b":0.31415343},"lace":0}},{"glass":26449411,"heat":736841,"shape":{"radius":3.4407291,"run":0.036007058,"bend":{"x":-1.3939226e-7,"y":4.240078e-7}},"stain":{"dye":{"r":1.1829871,"g":3.6399822,"b":0.3184963},"lace":0}},{"glass":21808127,"heat":736911,"shape":{"radius":2.7605538,"run":0.021513231,"bend":{"x":5.7049206e-8,"y":3.51507e-7}},"stain":{"dye":{"r":1.1861178,"g":3.6495583,"b":0.31933677},"lace":0}},{"glass":17130223,"heat":736958,"shape":{"radius":2.0797145,"run":0.017081032,"bend":{"x":5.2313908e-8,"y":2.1566002e-7}},"stain":{"dye":{"r":1.1694193,"g":3.5982237,"b":0.31484398},"lace":0}},{"glass":12350153,"heat":736987,"shape":{"radius":1.3999705,"run":0.013231389,"bend":{"x":2.8291844e-8,"y":1.1679299e-7}},"stain":{"dye":{"r":1.1666324,"g":3.589651,"b":0.31409177},"lace":0}},{"glass":7698050,"heat":737004,"shape":{"radius":0.70001435,"run":0.007705173,"bend":{"x":9.419372e-9,"y":4.0356703e-8}},"stain":{"dye":{"r":1.1215917,"g":3.4510584,"b":0.3019672},"lace":0}},{"glass":2572348,"heat":737014,"shape":{"radius":0,"run":0.0058930656,"bend":{"x":0,"y":0}},"stain":{"dye":{"r":1.1158375,"g":3.433339,"b":0.3004175},"lace":0}}],"turn":2},{"form":"plate","cells":[{"glass":18001799,"heat":495415,"shape":{"radius":1.4108601,"run":0.52051675,"bend":{"x":0.0006138274,"y":0.00086056395}},"stain":{"dye":{"r":0,"g":0,"b":0},"lace":0}},{"glass":21019791,"heat":507899,"shape":{"radius":1.5835294,"run":0.5144404,"bend":{"x":0.00096639514,"y":0.0021352228}},"stain":{"dye":{"r":0,"g":0,"b":0},"lace":0}},{"glass":28054817,"heat":533990,"shape":{"radius":1.8696948,"run":0.5025306,"bend":{"x":0.00044447317,"y":0.0022159428}},"stain":{"dye":{"r":7.430535e-8,"g":4.6844697e-8,"b":1.2922668e-9},"lace":0}},{"glass":38174774,"heat":572185,"shape":{"radius":2.2758071,"run":0.4864746,"bend":{"x":-0.00016558175,"y":0.0005832809}},"stain":{"dye":{"r":0.0013804791,"g":0.00087030244,"b":0.00002400833},"lace":8.30202e-15}},{"glass":52157588,"heat":614395,"shape":{"radius":2.8106077,"run":0.46754387,"bend":{"x":-0.000016197575,"y":-0.000012338882}},"stain":{"dye":{"r":1.280796,"g":0.80745864,"b":0.022274708},"lace":1.4321445e-8}},{"glass":67723061,"heat":653472,"shape":{"radius":3.4803548,"run":0.4481986,"bend":{"x":-5.466238e-7,"y":-0.0000017588624}},"stain":{"dye":{"r":2.8666713,"g":1.8072486,"b":0.049855124},"lace":0.00034299243}},{"glass":84895951,"heat":688573,"shape":{"radius":4.2947974,"run":0.4028943,"bend":{"x":7.885432e-7,"y":-0.000001912287}},"stain":{"dye":{"r":3.3433955,"g":2.1077938,"b":0.058146026},"lace":0.9143834}},{"glass":48782483,"heat":719288,"shape":{"radius":4.7734833,"run":0.16332337,"bend":{"x":5.098285e-7,"y":2.5399333e-7}},"stain":{"dye":{"r":3.6802974,"g":2.3201902,"b":0.06400512},"lace":0.9796972}},{"glass":49686334,"heat":745566,"shape":{"radius":5.277364,"run":0.1194007,"bend":{"x":5.04553e-7,"y":3.0843253e-7}},"stain":{"dye":{"r":3.6958804,"g":2.3300183,"b":0.06427621},"lace":0.98252153}},{"glass":53481763,"heat":767541,"shape":{"radius":5.833648,"run":0.08190451,"bend":{"x":3.249606e-7,"y":2.453868e-7}},"stain":{"dye":{"r":4.0009384,"g":2.5223284,"b":0.06958143},"lace":0.9328885}},{"glass":54777216,"heat":785539,"shape":{"radius":6.409147,"run":0.03329089,"bend":{"x":1.0085169e-7,"y":8.750177e-8}},"stain":{"dye":{"r":4.039613,"g":2.5467186,"b":0.07025421},"lace":0.9265766}},{"glass":57806549,"heat":799970,"shape":{"radius":7.015563,"run":0.008281424,"bend":{"x":2.0824498e-8,"y":1.9874953e-8}},"stain":{"dye":{"r":4.2065616,"g":2.6519637,"b":0.07315763},"lace":0.89043415}},{"glass":59068239,"heat":811307,"shape":{"radius":7.6287403,"run":-0.010487367,"bend":{"x":0,"y":-0.0}},"stain":{"dye":{"r":4.2496376,"g":2.6791196,"b":0.07390683},"lace":0.88107413}},{"glass":61192168,"heat":820010,"shape":{"radius":8.255494,"run":-0.008584699,"bend":{"x":0,"y":-0.0}},"stain":{"dye":{"r":4.396597,"g":2.7717683,"b":0.07646267},"lace":0.8654064}},{"glass":61988780,"heat":826531,"shape":{"radius":8.879714,"run":-0.0093543995,"bend":{"x":0,"y":-0.0}},"stain":{"dye":{"r":4.4541373,"g":2.80804,"b":0.07746303},"lace":0.859493}},{"glass":63601501,"heat":831286,"shape":{"radius":9.508578,"run":-0.000056553305,"bend":{"x":0,"y":-0.0}},"stain":{"dye":{"r":4.5393567,"g":2.86177,"b":0.0789452},"lace":0.84349304}},{"glass":63857201,"heat":834652,"shape":{"radius":10.127195,"run":-0.003030201,"bend":{"x":0,"y":-0.0}},"stain":{"dye":{"r":4.5794115,"g":2.887019,"b":0.07964168},"lace":0.8355665}},{"glass":66916624,"heat":836946,"shape":{"radius":10.761115,"run":-0.0026004594,"bend":{"x":0,"y":-0.0}},"stain":{"dye":{"r":4.5680604,"g":2.8798664,"b":0.079444475},"lace":0.79831135}},{"glass":66888078,"heat":838434,"shape":{"radius":11.378471,"run":-0.014114978,"bend":{"x":0,"y":-0.0}},"stain":{"dye":{"r":4.5567083,"g":2.872707,"b":0.07924713},"lace":0.77692384}},{"glass":67930499,"heat":839308,"shape":{"radius":11.989276,"run":-0.024240524,"bend":{"x":0,"y":-0.0}},"stain":{"dye":{"r":2.1514003,"g":1.3563182,"b":0.037415706},"lace":0.69320875}},{"glass":67341389,"heat":839708,"shape":{"radius":12.578989,"run":-0.039276727,"bend":{"x":0,"y":-0.0}},"stain":{"dye":{"r":0.63439345,"g":0.39994386,"b":0.011032943},"lace":0.64314884}},{"glass":67541315,"heat":839728,"shape":{"radius":13.156439,"run":-0.04285863,"bend":{"x":0,"y":-0.0}},"stain":{"dye":{"r":1.45371,"g":0.21921852,"b":0.092332624},"lace":0.44076505}},{"glass":66312690,"heat":839428,"shape":{"radius":13.712331,"run":-0.03145921,"bend":{"x":0,"y":-0.0}},"stain":{"dye":{"r":2.1565197,"g":0.23217645,"b":0.14591748},"lace":0.32236317}},{"glass":65203527,"heat":838836,"shape":{"radius":14.250335,"run":0.010261181,"bend":{"x":1.35130005e-8,"y":1.5389798e-8}},"stain":{"dye":{"r":3.1426332,"g":0.3229671,"b":0.21412},"lace":0.12868783}},{"glass":63333068,"heat":837984,"shape":{"radius":14.760232,"run":0.080798484,"bend":{"x":9.426737e-8,"y":1.0888506e-7}},"stain":{"dye":{"r":3.6200747,"g":0.37041202,"b":0.24680631},"lace":0.0317008}},{"glass":61709917,"heat":836900,"shape":{"radius":15.225454,"run":0.18349874,"bend":{"x":1.7672177e-7,"y":2.0321978e-7}},"stain":{"dye":{"r":3.8055553,"g":0.38922134,"b":0.2594679},"lace":0.00539364}},{"glass":59218023,"heat":835642,"shape":{"radius":15.60958,"run":0.29024032,"bend":{"x":2.064269e-7,"y":2.3579926e-7}},"stain":{"dye":{"r":3.856804,"g":0.39444676,"b":0.26296332},"lace":0.0006836531}},{"glass":56953272,"heat":834305,"shape":{"radius":15.883365,"run":0.38094363,"bend":{"x":1.7354684e-7,"y":1.9668977e-7}},"stain":{"dye":{"r":3.8666334,"g":0.3954508,"b":0.2636341},"lace":0.0000655982}},{"glass":54060503,"heat":833043,"shape":{"radius":16.036789,"run":0.428128,"bend":{"x":1.0032362e-7,"y":1.1277498e-7}},"stain":{"dye":{"r":3.8700218,"g":0.39579788,"b":0.2638648},"lace":0.000004683717}},{"glass":51740132,"heat":832040,"shape":{"radius":16.085033,"run":0.4427178,"bend":{"x":3.4777297e-8,"y":3.881149e-8}},"stain":{"dye":{"r":3.9810095,"g":0.40714827,"b":0.27143243},"lace":2.2310348e-7}},{"glass":49181532,"heat":831479,"shape":{"radius":16.066603,"run":0.429914,"bend":{"x":-2.7659846e-22,"y":-2.9563657e-22}},"stain":{"dye":{"r":4.012565,"g":0.41037616,"b":0.27358377},"lace":5.3454103e-9}}],"turn":2}]}
