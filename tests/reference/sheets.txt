1 0 2 1 0 2 1.358891759003720210738889841630736024255229969148591787985907644386700669613455853415429745311372604387164434619363113445236633439318328053739640731323826234390684892590273097236090648654709058129267865009569600056934504703283152855794090357229705777177888630668125611498309086212429283186920401675827035558099457267412757826608248235041875403569812624635495298746366752523785803100279832229230451942954788918769794917004531117866405049288507505366026818659348370166698963203412122143820969488079612754911645919738391275638268092093085600502345576752179619142555761454760618166356580077628698773902512406874508107981215873612397837502276057451307756347200635261625932609658345416284311645466599273596203848689108200936820038357287794624914170576594111620781746307122094367598596647982280601214951631515532183702827586415508445399139967668099984043129333359948252492026287285009949844151332818172383700671098854718280611466622307439247252157036935082522239787710326438697307185019452922805066241794926e-6
1 0 1e-30 1 0 1e-30 8.879019772663194165878885660437072969119428065803967073345749398650669518304794518102650716973454577662093937874465158152252742511574349998452647997025677667204386677587830709706083235495956074940230786763804771257552036393096352720717420318686790321619570432729630063607316197038337363560045567523974989390346319546292030118349077928952022224029752327037801731872738262368395222012928754663267041597510084055937511823279427950064309592029844675561966557440213443863338843255857259200747929852515219913902276400573149434116947369528536577504798240597716756820476905518044332208151964964596370404518919999905891611802620110930314733333283231274092355456760678447161684789183320543533249901690856041839376198143440682621047967261582340721602767752542129334780894079210224987572324750670533817826541403969222844016439629232236490784128998389021553332442085775630505597586196830752133236161582575798757136260429222892063762800794308727509840230825546834325220338356854644480856239727387466950376154953595e-5
1 0 1e30 1 0 1e30 3.947841760435743447533796399947109421961650650108622764289843587999087832813405751223202729152519617969453190735864636486298964611819942044595230532130307560394300852560798944180747220516025888406718025486624176874837705499019963101932748284761837593756226710785020000034663192665961286561005043368888769926485652098584459867809405491953037621280431724719880476034602969018694557722275768236746814186349630426934915066096674498671724414887706121206911478047871924203529285700671333053090571612695804056224542137807469717388515307696948293200772153175152420111651238612425455825854519630041808462454572809723605831502262148985955559073778287445359974482546022744633066512442511859670067955758966843042027424618289658020707643894114587732804701607202618970249284839667811044370572378401479925115942196683236239556852869510211368421783012024480388540116748075425968629679089527495181879881935450434591964053961863869762020211575979886766118134409877040978136456013737602450522781596967121928380612763753e-36
0.05 0 0.1 0.02 0.03 0.15 7.623774563441819668073406215840111151771488975125677688675258765137897103863180875998653281216448296213939241148827300033322089416645765688142616406165310634087604512766042510541445006197247248344421768585836984565824392254626590889580427962416397590384319834244486578933547718732392259390286490623078262474347135119014490410084972204321138433088612951598140998216279495186032915894153246432515957554988278574886389791382010200326326901496609605472130329556939569139744562720935239212930606632522696843973149561721829240454128205398695080436611377112077711709461973637574258187854346467656024019011044688959212011471096892497545376904503298678603588497090659138142631910831420403237647165716454897339677656987561025661403228225849172888048503890816398067108325094898665359264895951662205224000396798471126831418852080688814289346818070997481017391232992666953384444306128591548615275727836771411343750135367190670802184049959451973446166722431733074002382025818100463541623914178827004836159906151490e-9
1 0 2 1 3 1.5 6.792610301634275445513397928954525523361525491670070469675550840916576606609267630205967223144783192153941254970093880823289104324029910754693249792773751477038204247174672291072473580857485659138154718241354924640341619847995098441089220937819074991670820104993872019361490300340540648708167621679424930197393376696216746010634633392245699163720984527865991649385857023692422196377482119004288640342937654379917679992018616821853748061372816689886220298345522404281943942500318197476289819093943208674522124641052850135826437904100073179608757234320113893039192901664836038294952988407074503126938253642022920342282394184951278496999277598397312351928763159581459406787175441129436209488505962306630731947096216746422835717843253764568428038701958559287470454345453744473108926103700409518662941856671507566912458239463248675962689435847866775563526171378513336230902779532771312059796038297867113500111887564995059120901893936918438921738931982572507240486658615844837055541674681686421606226988306e-7
1 0 2 1.000000000000000000000000000001 0 2 1.358891759003720210738889841629905767375430066312321410309391761843026092302921592714935893975922660734792910921688215239134544387358917347210772370493943770212430811074078534341160236872604197525367151802569977295415989894394985969140237879706470008181070977750076122642487369965886841638813087387481141916398715155015932995830249207975479106603467365478301188298323616772372835946855243984670932163024367929758295994694885253358141086779160934865148301178021420428185749084228460061383941048100635973041579848743882443855493076861228344075842670699137648214914153332364276237458121677890893575664932905487258684442939720532929170026394531366751860865170225708024191782663492484355743101968052651887982787107414061160185353919684952088862941209796451413455645967240793829240102526423359545326237133048060770064455956142717204661375479878569839294203453907810816955431930797320265342397841019298649229097780666413517847155516173583383412174874109860235953626482458610939536322949599048389994340977360e-6
1 0 2 3 1e40 2e40 6.661982970735317067713281424916402016338301562580705246811477261281010748936775155221082502363561146551909808764408432156272144795462507240906604024486331034956159030429983977062155754261502091895624447548569964489131313293672599470447898038443551320335479526215560534080718794894389428565911570193688214371708900991870838707454069553953797758718121204381350046278010725922979902906745472476504226227831275294953912538686640088924071532421916617244234193799975537908619127760709619153572888461858156881961925666835362660293216419438258219996920946762544414296342362560255517609376721080967047441683782356395197388019411009358972165196802257400501604648743889183052517505600991778773619804408182907352475248829420918218143880213143428898809528380945596860474529445565286507766981735520055693107137440361570096916661487191061513230522962356191836220461747405152129595286152117751631806959101281466262317262886433346388702956728472855539405497441286231984161447468977216611879104996475763246640912937268e-126
1e-50 0 2 3 1 1.000000000001 6.242085902452879164043506143944286136131797905273785338066308724667887507633662113786245890121536960633541545530636512349765618612408071500912828897090990668378885694433413723793887834899426501976690888124616909884644701590003925023175829206466372082043894937060316944712947810996417643629211051415493346217380626824617493649905731188201912458536316533836956617042552803172683814393835880901415701144376387044218873614113280396268395029635295279065950186308864609292812248430015149577542129281323311175610080577472461817335871083839379666803841118528009487185981553485569243218465000307237497991679488036728930490507696586856031281481033907626623149258162880217282487130799178062854167973248890204085000523922545369810335834832660164575497079455298159137065873133650882834867666845357628347203144396572009569166125460846694104572150559714692862549985730321544726505875257824531473256157559200951909388612650536625967343316261395864197101591296630881474717005654475639432582174196610207787790034502221e-107
0.05 0 0.1 0.02 0.03 0.03 1.066581817798734474884339774027272460967236296666113192710006539546615189887010346765546256533018827174654603246396285917372376463350206519941488139255800109161083533956227076371053624553467133696133714579132822728990073205300326806234167557793945378774387474936520804421062558846602446043008027301591117622855322228989285236275538916422956883454878928835809049510181311086489824062704788024110607581921366907603225977538972035733553870561303893895285486797432562142503529048678332014720150596785199933582972205583814568539339293941254443919469191661243556743655378918459915794293307634415353136412503019764872647664116759035075506731130673846897108445342866237626726914599766011633449713122743636491512939340279230652260286985638409804225969194509739438338613212291025490334701974649150478923560942840203567757749103332771004469746361487746170229277814141508025791397928208238496017723762264872332608902279544599398191701330019793612194107291977007781891073944997475081025860197947634715949771288135e-8
1 0 2 1 2 2 8.946736380876114286118142390085033090048892982926830493978434016270958847572574153552658162487713745286593720387772197231505679784361801969823791781812570370771233022607057834207163898621196386067588002113111877099577002702296862606485816274174422496566698692056469984607435176737184921358184298828980844158450461188128347295259044227583850730328595065642598771800294052365452114299850868379210653404487286729387720038317582662785589502432338235817013386907824236587250391658447133726775400269846884289286358927248033590540324482225401810933344552628893418703501017011020972428490706739207467300363786318247290430198748908023213061117970140627525205200912618450780621789887844056073870955863282318721725316199182097342661647395136635953077214864081349142981635963251337251557706712685975497571099874450244878886663599538142561556402175945443630908962642691515489584225811730342193929053303552535849552512702198717146042321735228294994091535785167785866327463333858147659075422357728016273470206599461e-7
1 0 2 1.000000000000000000000000000001 1e-30 1e-30 8.946736380876114286118142390516388630455356631694908526407878869723308342525070177945740150759208317855995761042755811863520347798119056284519777310376724613675270891605162753567866549935387692959566661065229647495926128751235010111014499050963362180024697948714354122783098715964050268304629693948260996210517485496709643261580096774786510225742185331299874727758382696860830923793813997181163253540177835584620218586042262357394584858158271976669489614393989599411344922120313993723933798678823022515138506764733952912009764526266299377939040530526846199479822151569482351444392174119416155910047299593705828159165351464936537777001051475373551983703881933315846454198110270045389006817318315774793366871200196804893043275571733910670843690837183337936104038484492188550753993137031486123519463213177222906532878342810465205198639930424423433358767206791240251285629890854614138934418348033554342561619421033902617780210542031235530730578208438159239025647636032476395013382724881549692243433717206e-7
1 2 0 3 -1e40 -1e40 1.776528792196084551390208379977707204355932934665683487388985825205614755874149879615312756249594483547422183619409223995973479234987364108710734308902672086809173858284700486037622088509586417204623107250397070114153318944478748739797229610826267034567830204963470861576416270510004008981847310357186956411534640416610901645388967354804310949769991268375426961831139019943424600614864610506688003478407897551550342749296146065358578926395350334899857405375717378033132073851325581724813682851551885740751754831339198279777493317596444229605721834172374287399139643563861486875418416819064853174401622865305823269698555714055073024738105887501797351316785960085173408099948726772175827673859633179478874450180622357990462709786593607396819466559297808285632944576821608427013454547696518876150945492646518021795088752257809528297335451010875946692206895192501610130428955338400998838808704613102111040221675276751876068452292925762628058265430868942574271642742278084891627259644233429283797837533012e-125
