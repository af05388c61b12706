{"pieces":[{"form":"bowl","cells":[{"glass":19004485,"heat":472488,"shape":{"radius":1.4198706,"run":0.5636904,"bend":{"x":0.0008622091,"y":0.0013605177}},"stain":{"dye":{"r":0,"g":0,"b":0},"lace":0}},{"glass":24014470,"heat":480650,"shape":{"radius":1.613775,"run":0.5559207,"bend":{"x":0.0009303188,"y":0.0028277403}},"stain":{"dye":{"r":0,"g":0,"b":0},"lace":0}},{"glass":32090231,"heat":497486,"shape":{"radius":1.9316609,"run":0.54221386,"bend":{"x":0.00012934733,"y":0.002876279}},"stain":{"dye":{"r":2.7156234e-11,"g":1.4257023e-9,"b":1.0183591e-9},"lace":0}},{"glass":45311471,"heat":521730,"shape":{"radius":2.3770227,"run":0.5224367,"bend":{"x":-0.00022519886,"y":0.0004488209}},"stain":{"dye":{"r":4.6068374e-7,"g":0.000024185894,"b":0.000017275637},"lace":2.9742942e-12}},{"glass":63493511,"heat":548036,"shape":{"radius":2.951269,"run":0.50541896,"bend":{"x":0.00006669395,"y":0.000041417916}},"stain":{"dye":{"r":0.00035280554,"g":0.018522289,"b":0.013230208},"lace":1.1166621e-7}},{"glass":84674723,"heat":573573,"shape":{"radius":3.6567845,"run":0.5014048,"bend":{"x":0.000032468255,"y":0.000038512197}},"stain":{"dye":{"r":0.048220553,"g":2.5315769,"b":1.8082706},"lace":0.00071167265}},{"glass":51348934,"heat":597813,"shape":{"radius":4.0668516,"run":0.25927135,"bend":{"x":0.000009928717,"y":0.00001705943}},"stain":{"dye":{"r":0.06713458,"g":3.5245686,"b":2.5175507},"lace":0.9336028}},{"glass":56118732,"heat":620556,"shape":{"radius":4.4847355,"run":0.2532619,"bend":{"x":3.194574e-7,"y":0.000021718326}},"stain":{"dye":{"r":0.0671644,"g":3.526135,"b":2.5186684},"lace":0.93507373}},{"glass":62652572,"heat":641653,"shape":{"radius":4.9397187,"run":0.27803668,"bend":{"x":-8.3525833e-7,"y":0.00001700596}},"stain":{"dye":{"r":0.06729876,"g":3.5331836,"b":2.523702},"lace":0.9952371}},{"glass":66641495,"heat":661332,"shape":{"radius":5.4044495,"run":0.28626862,"bend":{"x":0.0000029817545,"y":0.0000055295322}},"stain":{"dye":{"r":0.06730009,"g":3.5332546,"b":2.5237541},"lace":0.9958687}},{"glass":71962108,"heat":679917,"shape":{"radius":5.8866653,"run":0.3167407,"bend":{"x":0.0000011635176,"y":0.000005667212}},"stain":{"dye":{"r":0.07471181,"g":3.9223707,"b":2.8016949},"lace":0.98986185}},{"glass":74993373,"heat":697879,"shape":{"radius":6.3688526,"run":0.3386888,"bend":{"x":0.0000018452556,"y":4.6163393e-9}},"stain":{"dye":{"r":0.074897796,"g":3.9321332,"b":2.808666},"lace":0.98970944}},{"glass":78350985,"heat":715723,"shape":{"radius":6.853709,"run":0.36990148,"bend":{"x":0.0000021992832,"y":8.0551786e-8}},"stain":{"dye":{"r":0.07779935,"g":4.0844646,"b":2.9174747},"lace":0.93871266}},{"glass":79902776,"heat":733955,"shape":{"radius":7.332467,"run":0.3949046,"bend":{"x":0.0000033967426,"y":-0.0000011033708}},"stain":{"dye":{"r":0.0779444,"g":4.092081,"b":2.9229124},"lace":0.9361622}},{"glass":80939700,"heat":753006,"shape":{"radius":7.806581,"run":0.4204373,"bend":{"x":0.000005687732,"y":-0.0000020738555}},"stain":{"dye":{"r":0.07906873,"g":4.1511106,"b":2.965079},"lace":0.93600994}},{"glass":80766091,"heat":773191,"shape":{"radius":8.276086,"run":0.43948373,"bend":{"x":0.000008623955,"y":-0.0000027498413}},"stain":{"dye":{"r":0.07917124,"g":4.156493,"b":2.9689202},"lace":0.9360002}},{"glass":80818162,"heat":794649,"shape":{"radius":8.746137,"run":0.4625786,"bend":{"x":0.000012052381,"y":-0.0000031325628}},"stain":{"dye":{"r":0.079864316,"g":4.192875,"b":2.99491},"lace":0.936}},{"glass":79265984,"heat":817324,"shape":{"radius":9.223416,"run":0.46411598,"bend":{"x":0.000014790809,"y":-0.0000030012711}},"stain":{"dye":{"r":0.07997437,"g":4.1986547,"b":2.9990413},"lace":0.936}},{"glass":81062825,"heat":840957,"shape":{"radius":9.726867,"run":0.48326683,"bend":{"x":0.000017444463,"y":-0.0000026274383}},"stain":{"dye":{"r":0.07989686,"g":4.194583,"b":2.9961338},"lace":0.86349463}},{"glass":79948110,"heat":865076,"shape":{"radius":10.245508,"run":0.46896937,"bend":{"x":0.000017631039,"y":-0.00000182319}},"stain":{"dye":{"r":0.079874374,"g":4.1934013,"b":2.9952877},"lace":0.84437746}},{"glass":81013107,"heat":889026,"shape":{"radius":10.783973,"run":0.466646,"bend":{"x":0.000017052651,"y":-0.0000010337317}},"stain":{"dye":{"r":0.027404957,"g":1.4387121,"b":1.0288877},"lace":0.6828783}},{"glass":80782539,"heat":912041,"shape":{"radius":11.320253,"run":0.46195087,"bend":{"x":0.000015303252,"y":-3.3390893e-7}},"stain":{"dye":{"r":0.006398377,"g":0.3358489,"b":0.24162264},"lace":0.6190857}},{"glass":81830698,"heat":933335,"shape":{"radius":11.841504,"run":0.48200887,"bend":{"x":0.000013600117,"y":1.8426998e-7}},"stain":{"dye":{"r":0.008309508,"g":0.38261122,"b":1.6883175},"lace":0.24624607}},{"glass":81662268,"heat":952209,"shape":{"radius":12.313291,"run":0.5163428,"bend":{"x":0.000011546608,"y":5.23685e-7}},"stain":{"dye":{"r":0.010953428,"g":0.49419752,"b":2.4860916},"lace":0.06186829}},{"glass":82028273,"heat":968138,"shape":{"radius":12.7065115,"run":0.5720431,"bend":{"x":0.000009316353,"y":6.795878e-7}},"stain":{"dye":{"r":0.014616973,"g":0.65792155,"b":3.3578556},"lace":0.011042457}},{"glass":81476500,"heat":980820,"shape":{"radius":12.987619,"run":0.62331223,"bend":{"x":0.000006530422,"y":6.225655e-7}},"stain":{"dye":{"r":0.01630709,"g":0.73383456,"b":3.7502308},"lace":0.0014595818}},{"glass":81520902,"heat":990175,"shape":{"radius":13.141426,"run":0.66456383,"bend":{"x":0.000003676434,"y":4.1147513e-7}},"stain":{"dye":{"r":0.017961005,"g":0.80824614,"b":4.131001},"lace":0.00013852093}},{"glass":80558510,"heat":996280,"shape":{"radius":13.172386,"run":0.6751219,"bend":{"x":0.0000012871888,"y":1.577252e-7}},"stain":{"dye":{"r":0.018600548,"g":0.8370245,"b":4.278124},"lace":0.000008660133}},{"glass":79659354,"heat":999280,"shape":{"radius":13.10819,"run":0.66954565,"bend":{"x":-3.9687363e-14,"y":5.437827e-13}},"stain":{"dye":{"r":0.019325575,"g":0.8696514,"b":4.4448824},"lace":2.6982602e-7}}],"turn":2},{"form":"gourd","cells":[{"glass":18003352,"heat":474982,"shape":{"radius":1.4135212,"run":0.5304751,"bend":{"x":0.0006307232,"y":0.0009957512}},"stain":{"dye":{"r":0,"g":0,"b":0},"lace":0}},{"glass":22014052,"heat":483506,"shape":{"radius":1.591887,"run":0.52370876,"bend":{"x":0.00079166103,"y":0.0022175699}},"stain":{"dye":{"r":0,"g":0,"b":0},"lace":0}},{"glass":29066742,"heat":501209,"shape":{"radius":1.886799,"run":0.5114424,"bend":{"x":0.00028056809,"y":0.0023946334}},"stain":{"dye":{"r":6.248292e-11,"g":6.3903e-12,"b":4.2601994e-12},"lace":0}},{"glass":40059258,"heat":527117,"shape":{"radius":2.3105028,"run":0.4969641,"bend":{"x":-0.00023993132,"y":0.00037823402}},"stain":{"dye":{"r":0.0000025863355,"g":2.6451164e-7,"b":1.7634105e-7},"lace":0}},{"glass":53853264,"heat":555810,"shape":{"radius":2.857638,"run":0.526802,"bend":{"x":-0.00009409297,"y":0.00019025485}},"stain":{"dye":{"r":0.012284864,"g":0.0012564071,"b":0.0008376041},"lace":0}},{"glass":70501028,"heat":583052,"shape":{"radius":3.4613297,"run":0.6665127,"bend":{"x":0.00003876456,"y":0.0001581892}},"stain":{"dye":{"r":2.6205518,"g":0.26801094,"b":0.17867404},"lace":0}},{"glass":42932108,"heat":608125,"shape":{"radius":3.7412703,"run":0.4554414,"bend":{"x":0.00011361963,"y":0.00010928126}},"stain":{"dye":{"r":3.652749,"g":0.37357658,"b":0.24905111},"lace":0}},{"glass":44985263,"heat":630593,"shape":{"radius":3.9815958,"run":0.5188023,"bend":{"x":0.00019228406,"y":0.00009262102}},"stain":{"dye":{"r":3.6754608,"g":0.37589937,"b":0.25059965},"lace":0}},{"glass":50300700,"heat":650197,"shape":{"radius":4.200506,"run":0.64190924,"bend":{"x":0.00009003653,"y":0.000007014802}},"stain":{"dye":{"r":3.6969132,"g":0.37809357,"b":0.2520626},"lace":0}},{"glass":52621331,"heat":666992,"shape":{"radius":4.4325476,"run":0.7101292,"bend":{"x":0.00013232863,"y":0.00010539619}},"stain":{"dye":{"r":3.698913,"g":0.37829766,"b":0.25219876},"lace":0}},{"glass":57299478,"heat":681171,"shape":{"radius":4.718889,"run":0.7926967,"bend":{"x":0.0000075291014,"y":0.000008269269}},"stain":{"dye":{"r":4.0382543,"g":0.41300344,"b":0.27533585},"lace":0}},{"glass":60610178,"heat":693020,"shape":{"radius":5.0518928,"run":0.8324271,"bend":{"x":0.00009238677,"y":-0.000019176154}},"stain":{"dye":{"r":4.108297,"g":0.42016652,"b":0.280111},"lace":0}},{"glass":65400031,"heat":702833,"shape":{"radius":5.376845,"run":0.8909017,"bend":{"x":0.00008256298,"y":0.000031447827}},"stain":{"dye":{"r":4.243097,"g":0.43395317,"b":0.2893022},"lace":0}},{"glass":33434335,"heat":710848,"shape":{"radius":5.492395,"run":0.4734239,"bend":{"x":0.000039129165,"y":0.000011394617}},"stain":{"dye":{"r":4.280083,"g":0.43773562,"b":0.2918238},"lace":0}},{"glass":33310519,"heat":717355,"shape":{"radius":5.5593467,"run":0.48722038,"bend":{"x":0.000041189756,"y":0.000009974025}},"stain":{"dye":{"r":4.282325,"g":0.43796492,"b":0.2919767},"lace":0}},{"glass":33837866,"heat":722587,"shape":{"radius":5.5566993,"run":0.5067871,"bend":{"x":0.00004641937,"y":0.000010828197}},"stain":{"dye":{"r":4.3535233,"g":0.4452466,"b":0.29683104},"lace":0}},{"glass":33981837,"heat":726734,"shape":{"radius":5.46463,"run":0.51329434,"bend":{"x":0.000051767605,"y":0.000012010219}},"stain":{"dye":{"r":4.3571887,"g":0.44562146,"b":0.29708117},"lace":0}},{"glass":33977965,"heat":729965,"shape":{"radius":5.2735224,"run":0.5093632,"bend":{"x":0.00005878698,"y":0.000013800994}},"stain":{"dye":{"r":4.377091,"g":0.44765708,"b":0.2984381},"lace":0}},{"glass":34204071,"heat":732451,"shape":{"radius":4.9835687,"run":0.508795,"bend":{"x":0.000070138514,"y":0.000016209062}},"stain":{"dye":{"r":4.3780103,"g":0.44775108,"b":0.29850075},"lace":0}},{"glass":34527516,"heat":734388,"shape":{"radius":4.6118207,"run":0.53156406,"bend":{"x":0.0000947164,"y":0.000021351852}},"stain":{"dye":{"r":4.3930917,"g":0.44929338,"b":0.29952878},"lace":0}},{"glass":35531099,"heat":735995,"shape":{"radius":4.1806874,"run":0.60935503,"bend":{"x":0.00015304223,"y":0.00003548488}},"stain":{"dye":{"r":4.39391,"g":0.44937664,"b":0.29958448},"lace":0}},{"glass":35819908,"heat":737491,"shape":{"radius":3.7069898,"run":0.7039895,"bend":{"x":0.00026050815,"y":0.00007040707}},"stain":{"dye":{"r":4.3984075,"g":0.44983658,"b":0.29989105},"lace":0}},{"glass":18483086,"heat":739020,"shape":{"radius":3.4390469,"run":0.3948908,"bend":{"x":0.00020877793,"y":0.000043192613}},"stain":{"dye":{"r":4.3981004,"g":0.44980544,"b":0.29987016},"lace":0}},{"glass":17582474,"heat":740584,"shape":{"radius":3.1735442,"run":0.39654714,"bend":{"x":0.00023176431,"y":0.00009216773}},"stain":{"dye":{"r":4.3976994,"g":0.44976428,"b":0.2998429},"lace":0}},{"glass":17714376,"heat":742097,"shape":{"radius":2.9071763,"run":0.41757184,"bend":{"x":0.00031551206,"y":0.000088595196}},"stain":{"dye":{"r":4.3874893,"g":0.4487199,"b":0.2991468},"lace":0}},{"glass":17134954,"heat":743306,"shape":{"radius":2.7068548,"run":0.45193025,"bend":{"x":0.00038964205,"y":0.00017830632}},"stain":{"dye":{"r":4.3874874,"g":0.44871944,"b":0.29914662},"lace":0}},{"glass":32368502,"heat":743970,"shape":{"radius":2.7581682,"run":0.9127308,"bend":{"x":0.00077655946,"y":0.00030967555}},"stain":{"dye":{"r":4.387305,"g":0.44870105,"b":0.2991342},"lace":0}},{"glass":17603296,"heat":743831,"shape":{"radius":3.003491,"run":0.44264865,"bend":{"x":0.00030735807,"y":0.00014489096}},"stain":{"dye":{"r":4.383518,"g":0.4483141,"b":0.29887602},"lace":0}},{"glass":18165511,"heat":743275,"shape":{"radius":3.3090343,"run":0.40146646,"bend":{"x":0.00020686175,"y":0.0000450863}},"stain":{"dye":{"r":4.38331,"g":0.44829276,"b":0.29886186},"lace":0}},{"glass":18319108,"heat":742590,"shape":{"radius":3.6216486,"run":0.3740826,"bend":{"x":0.0001339637,"y":0.000054921304}},"stain":{"dye":{"r":4.3830633,"g":0.44826767,"b":0.29884514},"lace":0}},{"glass":19335316,"heat":742011,"shape":{"radius":3.9455645,"run":0.36008,"bend":{"x":0.000097058226,"y":0.000009920539}},"stain":{"dye":{"r":4.383057,"g":0.4482669,"b":0.2988447},"lace":0}},{"glass":36813733,"heat":741623,"shape":{"radius":4.5428143,"run":0.5822589,"bend":{"x":0.000093248054,"y":0.000021461628}},"stain":{"dye":{"r":1.4870789,"g":0.15208757,"b":0.101391785},"lace":0}},{"glass":36348484,"heat":741429,"shape":{"radius":5.112607,"run":0.4465683,"bend":{"x":0.00003889529,"y":0.0000088623065}},"stain":{"dye":{"r":1.386876,"g":0.1418396,"b":0.09455968},"lace":0}},{"glass":34911681,"heat":741343,"shape":{"radius":5.6319304,"run":0.3447117,"bend":{"x":0.000018779625,"y":0.000004921499}},"stain":{"dye":{"r":0.27140456,"g":0.027757281,"b":0.01850486},"lace":0}},{"glass":35304540,"heat":741269,"shape":{"radius":6.11742,"run":0.31145388,"bend":{"x":0.000011925405,"y":0.0000034335167}},"stain":{"dye":{"r":0.27139044,"g":0.027755838,"b":0.018503897},"lace":0}},{"glass":34306607,"heat":741137,"shape":{"radius":6.5443034,"run":0.30319282,"bend":{"x":0.000009032155,"y":0.000002762001}},"stain":{"dye":{"r":0.57149917,"g":1.6409556,"b":0.14592336},"lace":0}},{"glass":35010138,"heat":740920,"shape":{"radius":6.929664,"run":0.33214492,"bend":{"x":0.000008143074,"y":0.000001936433}},"stain":{"dye":{"r":0.5737865,"g":1.6532516,"b":0.14689448},"lace":0}},{"glass":67991706,"heat":740632,"shape":{"radius":7.4963946,"run":0.7496482,"bend":{"x":0.000014095728,"y":0.0000038646695}},"stain":{"dye":{"r":0.73691773,"g":2.2534952,"b":0.19745837},"lace":0}},{"glass":67408749,"heat":740326,"shape":{"radius":7.810428,"run":0.8312902,"bend":{"x":0.000011198724,"y":0.000002938516}},"stain":{"dye":{"r":0.98668784,"g":3.0345488,"b":0.2655511},"lace":0}},{"glass":65543566,"heat":740023,"shape":{"radius":7.914405,"run":0.84508514,"bend":{"x":0.000008616126,"y":0.000002195522}},"stain":{"dye":{"r":1.0736969,"g":3.3035746,"b":0.28906476},"lace":0}},{"glass":63536704,"heat":739749,"shape":{"radius":7.8625135,"run":0.82919157,"bend":{"x":0.000006670157,"y":0.0000016514412}},"stain":{"dye":{"r":1.1784352,"g":3.6259453,"b":0.31727013},"lace":0}},{"glass":60660321,"heat":739521,"shape":{"radius":7.7070374,"run":0.79417163,"bend":{"x":0.000005162733,"y":0.0000012294322}},"stain":{"dye":{"r":1.2111071,"g":3.7264812,"b":0.32606724},"lace":0}},{"glass":57615261,"heat":739339,"shape":{"radius":7.4824595,"run":0.7587909,"bend":{"x":0.0000040296436,"y":9.0061e-7}},"stain":{"dye":{"r":1.2531867,"g":3.855959,"b":0.33739647},"lace":0}},{"glass":54298355,"heat":739198,"shape":{"radius":7.2103596,"run":0.7239175,"bend":{"x":0.0000031301045,"y":6.22593e-7}},"stain":{"dye":{"r":1.2648131,"g":3.8917341,"b":0.34052658},"lace":0}},{"glass":50812502,"heat":739095,"shape":{"radius":6.896288,"run":0.68731827,"bend":{"x":0.0000023764565,"y":3.720752e-7}},"stain":{"dye":{"r":1.2664695,"g":3.8968284,"b":0.34097236},"lace":0}},{"glass":47150556,"heat":739036,"shape":{"radius":6.530363,"run":0.6408054,"bend":{"x":0.0000017063822,"y":1.4016742e-7}},"stain":{"dye":{"r":1.2663428,"g":3.8964362,"b":0.3409384},"lace":0}},{"glass":43406089,"heat":739040,"shape":{"radius":6.081751,"run":0.56586695,"bend":{"x":0.0000010802714,"y":-6.39222e-8}},"stain":{"dye":{"r":1.227196,"g":3.7759829,"b":0.33039868},"lace":0}},{"glass":39379999,"heat":739123,"shape":{"radius":5.5134377,"run":0.41639695,"bend":{"x":4.881705e-7,"y":-2.0766964e-7}},"stain":{"dye":{"r":1.2178888,"g":3.7473474,"b":0.32789305},"lace":0}},{"glass":34972828,"heat":739255,"shape":{"radius":4.850255,"run":0.17872697,"bend":{"x":-8.793239e-8,"y":-1.892897e-7}},"stain":{"dye":{"r":1.2168722,"g":3.7442214,"b":0.3276195},"lace":0}},{"glass":30698099,"heat":739370,"shape":{"radius":4.167949,"run":0.077452935,"bend":{"x":-2.5749355e-7,"y":2.6782675e-7}},"stain":{"dye":{"r":1.2169901,"g":3.7445834,"b":0.32765096},"lace":0}},{"glass":26410622,"heat":739469,"shape":{"radius":3.4784198,"run":0.03793895,"bend":{"x":3.9977262e-8,"y":4.5521875e-7}},"stain":{"dye":{"r":1.2583247,"g":3.8717697,"b":0.33877972},"lace":0}},{"glass":21775209,"heat":739548,"shape":{"radius":2.7897427,"run":0.02199262,"bend":{"x":2.0749219e-7,"y":3.0875788e-7}},"stain":{"dye":{"r":1.2659757,"g":3.8953092,"b":0.34083962},"lace":0}},{"glass":17099793,"heat":739610,"shape":{"radius":2.1009064,"run":0.017440015,"bend":{"x":1.4633125e-7,"y":1.8262078e-7}},"stain":{"dye":{"r":1.266689,"g":3.8974905,"b":0.34103158},"lace":0}},{"glass":12327976,"heat":739656,"shape":{"radius":1.4133835,"run":0.013234714,"bend":{"x":7.812116e-8,"y":9.736195e-8}},"stain":{"dye":{"r":1.2666821,"g":3.8974822,"b":0.34102967},"lace":0}},{"glass":7673438,"heat":739688,"shape":{"radius":0.70663565,"run":0.007896939,"bend":{"x":2.7274247e-8,"y":3.4674652e-8}},"stain":{"dye":{"r":1.2228105,"g":3.7624874,"b":0.32921806},"lace":0}},{"glass":2564520,"heat":739706,"shape":{"radius":0,"run":0.005802142,"bend":{"x":0,"y":0}},"stain":{"dye":{"r":1.2174382,"g":3.7459662,"b":0.32777172},"lace":0}}],"turn":2},{"form":"plate","cells":[{"glass":18001719,"heat":496691,"shape":{"radius":1.4112084,"run":0.52048224,"bend":{"x":0.00055693666,"y":0.00087960315}},"stain":{"dye":{"r":0,"g":0,"b":0},"lace":0}},{"glass":21018100,"heat":509411,"shape":{"radius":1.5849867,"run":0.51408064,"bend":{"x":0.00075633655,"y":0.0020839178}},"stain":{"dye":{"r":0,"g":0,"b":0},"lace":0}},{"glass":28048909,"heat":535982,"shape":{"radius":1.8738192,"run":0.5017852,"bend":{"x":0.00030237224,"y":0.0022516146}},"stain":{"dye":{"r":1.0616973e-11,"g":6.693309e-12,"b":1.84643e-13},"lace":0}},{"glass":38149672,"heat":574829,"shape":{"radius":2.2868145,"run":0.48533183,"bend":{"x":-0.00021053632,"y":0.0006117797}},"stain":{"dye":{"r":0.0000010636743,"g":6.7057744e-7,"b":1.849868e-8},"lace":6.370628e-20}},{"glass":52108727,"heat":617624,"shape":{"radius":2.8327684,"run":0.46491632,"bend":{"x":-0.000013256822,"y":-0.000021086189}},"stain":{"dye":{"r":0.0048522903,"g":0.003059053,"b":0.00008438763},"lace":5.801893e-9}},{"glass":67652802,"heat":657181,"shape":{"radius":3.5156164,"run":0.44451657,"bend":{"x":8.954919e-7,"y":-0.0000016250026}},"stain":{"dye":{"r":2.763633,"g":1.7422915,"b":0.0480632},"lace":0.0002847282}},{"glass":84839583,"heat":692655,"shape":{"radius":4.3440204,"run":0.3979706,"bend":{"x":-0.0000019874985,"y":8.9846776e-7}},"stain":{"dye":{"r":3.8489656,"g":2.4265232,"b":0.066938564},"lace":0.9615339}},{"glass":48655054,"heat":723639,"shape":{"radius":4.8300533,"run":0.15962705,"bend":{"x":-5.10219e-7,"y":-3.788294e-7}},"stain":{"dye":{"r":3.8670216,"g":2.4379058,"b":0.06725252},"lace":0.99441355}},{"glass":49537024,"heat":750095,"shape":{"radius":5.3425875,"run":0.11506903,"bend":{"x":-4.800621e-7,"y":-4.4840363e-7}},"stain":{"dye":{"r":3.8676264,"g":2.4382827,"b":0.06726296},"lace":0.9957903}},{"glass":53179649,"heat":772173,"shape":{"radius":5.906862,"run":0.077115655,"bend":{"x":-2.9474427e-7,"y":-3.3705314e-7}},"stain":{"dye":{"r":4.24818,"g":2.6781993,"b":0.07388141},"lace":0.97723293}},{"glass":54523493,"heat":790214,"shape":{"radius":6.491195,"run":0.028779127,"bend":{"x":-8.535199e-8,"y":-1.1228483e-7}},"stain":{"dye":{"r":4.2992744,"g":2.7104096,"b":0.07476989},"lace":0.974737}},{"glass":57496487,"heat":804647,"shape":{"radius":7.106545,"run":0.003444994,"bend":{"x":-8.711814e-9,"y":-1.2699531e-8}},"stain":{"dye":{"r":4.436819,"g":2.7971234,"b":0.07716205},"lace":0.9457825}},{"glass":58926292,"heat":815947,"shape":{"radius":7.7307663,"run":-0.0097889695,"bend":{"x":-0.0,"y":0}},"stain":{"dye":{"r":4.4740124,"g":2.8205745,"b":0.077808976},"lace":0.9377922}},{"glass":61021500,"heat":824595,"shape":{"radius":8.368423,"run":-0.010377171,"bend":{"x":-0.0,"y":0}},"stain":{"dye":{"r":4.5443916,"g":2.8649428,"b":0.079032905},"lace":0.9362768}},{"glass":61999937,"heat":831055,"shape":{"radius":9.005284,"run":-0.006961565,"bend":{"x":-0.0,"y":0}},"stain":{"dye":{"r":4.57246,"g":2.8826368,"b":0.07952103},"lace":0.93603843}},{"glass":63592423,"heat":835754,"shape":{"radius":9.646264,"run":0.00088594964,"bend":{"x":-1.7725286e-9,"y":-3.2277523e-9}},"stain":{"dye":{"r":4.589933,"g":2.8936532,"b":0.07982494},"lace":0.9359984}},{"glass":64019100,"heat":839076,"shape":{"radius":10.278075,"run":-0.0021587743,"bend":{"x":-0.0,"y":0}},"stain":{"dye":{"r":4.596988,"g":2.8981,"b":0.079947665},"lace":0.93598866}},{"glass":67123279,"heat":841347,"shape":{"radius":10.925284,"run":-0.0036856038,"bend":{"x":-0.0,"y":0}},"stain":{"dye":{"r":4.5892525,"g":2.8932235,"b":0.07981316},"lace":0.88475907}},{"glass":67258742,"heat":842836,"shape":{"radius":11.556563,"run":-0.014051787,"bend":{"x":-0.0,"y":0}},"stain":{"dye":{"r":4.58367,"g":2.889703,"b":0.079716034},"lace":0.8531689}},{"glass":68254469,"heat":843735,"shape":{"radius":12.179864,"run":-0.028549198,"bend":{"x":-0.0,"y":0}},"stain":{"dye":{"r":2.1870556,"g":1.3787953,"b":0.03803576},"lace":0.7170377}},{"glass":67755502,"heat":844183,"shape":{"radius":12.781908,"run":-0.041611355,"bend":{"x":-0.0,"y":0}},"stain":{"dye":{"r":0.65334135,"g":0.41188893,"b":0.011362455},"lace":0.6341803}},{"glass":67892705,"heat":844274,"shape":{"radius":13.370248,"run":-0.04504744,"bend":{"x":-0.0,"y":0}},"stain":{"dye":{"r":1.564298,"g":0.23365714,"b":0.099572},"lace":0.2832614}},{"glass":66726249,"heat":844060,"shape":{"radius":13.936836,"run":-0.027899116,"bend":{"x":-0.0,"y":0}},"stain":{"dye":{"r":2.3260179,"g":0.25015542,"b":0.15741234},"lace":0.07773732}},{"glass":65599880,"heat":843573,"shape":{"radius":14.483806,"run":0.022053055,"bend":{"x":-2.5664573e-8,"y":-4.6064677e-8}},"stain":{"dye":{"r":3.1845467,"g":0.32734752,"b":0.21696883},"lace":0.014936545}},{"glass":63710291,"heat":842831,"shape":{"radius":14.997329,"run":0.10654804,"bend":{"x":-1.0895125e-7,"y":-1.9651371e-7}},"stain":{"dye":{"r":3.575832,"g":0.36589688,"b":0.2437888},"lace":0.0021800268}},{"glass":61897008,"heat":841854,"shape":{"radius":15.453443,"run":0.21971501,"bend":{"x":-1.8244856e-7,"y":-3.2741414e-7}},"stain":{"dye":{"r":3.941559,"g":0.4031317,"b":0.26874098},"lace":0.00025106026}},{"glass":59270092,"heat":840691,"shape":{"radius":15.812677,"run":0.32815152,"bend":{"x":-1.9791835e-7,"y":-3.525483e-7}},"stain":{"dye":{"r":4.084495,"g":0.417734,"b":0.27848843},"lace":0.000023509805}},{"glass":56844337,"heat":839433,"shape":{"radius":16.045927,"run":0.4120627,"bend":{"x":-1.5689416e-7,"y":-2.7699934e-7}},"stain":{"dye":{"r":4.2313294,"g":0.43274966,"b":0.28849965},"lace":0.0000017676638}},{"glass":53774883,"heat":838228,"shape":{"radius":16.150103,"run":0.44658598,"bend":{"x":-8.642917e-8,"y":-1.5115555e-7}},"stain":{"dye":{"r":4.278771,"g":0.43760142,"b":0.29173422},"lace":1.03045636e-7}},{"glass":51223174,"heat":837262,"shape":{"radius":16.150997,"run":0.44816768,"bend":{"x":-2.8800269e-8,"y":-4.9943633e-8}},"stain":{"dye":{"r":4.286403,"g":0.43838197,"b":0.2922547},"lace":4.1307735e-9}},{"glass":48500663,"heat":836719,"shape":{"radius":16.087849,"run":0.42794287,"bend":{"x":-1.3691573e-20,"y":-4.04706e-20}},"stain":{"dye":{"r":4.287073,"g":0.43845055,"b":0.2923005},"lace":8.526385e-11}}],"turn":2}]}
