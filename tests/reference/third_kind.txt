0 1 -1 0 1 -2 2.413671504201194640666923520539289936848985146758097432547446445100625054584277879517242899639364819158468732438533568443460835150411630139686869672811881720516241313281802953756301358430701925191924404177582587789239424248321834728274209479203509552715143165356842320796678132697089310859613859077583114273481497002303356311352318130779921425242522540201530295407015153836998933963660596997487056430737498157511064239222317761173989969160789301786088831657798312884246158575208485905099617130997221608371610909746145456256587425208883361069643455774899314698219878544562847070681321393502574080301588540267185279859167203852117474759492198085301062920878540186779110483515046066264329228851253538097891358803952145415815925916284303078960457097359418404837756255954385776686220304241034533522503990992740748498133841312381736857411768261812276143815527624859094193817345930015574617970205811587104190922763228516362821143622961456049670068617525854086957370672293236997092440031899888556107847084002e0
0 1 -1 1 -3 -500 3.470011162332638652281017038174973286001031865350527641192906008988405511704134993375461629049100331762416091011188223531482672908930985490638437256214735078735701347264811851956662253746369182786344634561752011336561066931558523420338693640654808206678109805449377299308804017212415063824119618113167319896528266274748559285051632082055196719295746958954909307515074106650248936728679663573772231297801921402883893624997235739139656676495720379419478586592076082616804214452025152056859846871082662511772534075217839048568513876894513036422326892903380694476530870931728738924886715811465793040924825299516751983663710966397068395584720013197168746153801918535293685619367285707070404618517786787869514708677786563728642573222510266628885152592831572208176934681599783876999601836750010502665855606496511801607552951450691903849054378767641141820739797102217496450369470145706668252941169649018595051430299213944764884643693044697314494787975610726503509474762165509549548036954179380730775321013518e2
0 1 -1 0 -5 100 1.494833929654341319175614815188614293885021416057659345378148477006525242598183767938288304884693606817631493547845345939266313691139138046518678599150443986146668403159200489179674141743605978759482967624660953708493428134700277966706549388477407687961779224163749686824425016743141736118479046751203246994174084633749247733615893574654503182799689265824754668632178744682151095862527358823084267014420154974437509457489771446807418477343579173296019506068798711438059336268599124913168432439583726076261700981503123239995653135470330560237727050164669147433893941519395895033715553595277312950662530458521535756022834044756741221621372229718421831376028898359778973781900957716812952822909267852469787490127779192126896563339558391497258810782163462644073453805427171373189688175564207551417163459287479903223258475534372574550288746328090072686476994770770271161243730095736390301178667985226092113035186682574862339426917439935088539843699747388013396984201868373047126381147829473465623814302980e-14
1 -1 -300 0 1 -2 2.588740957634824358123982166351888719853118990830235547743902370273755087535239613847637056185113444313456351225441647864528096080419997743323615710195145416327659007748846909791272878706454149582433856808907550364375590182841158667183841993808736897425413287132745157167913123940695875856573874214296272060115496244719180527275542697731596857962676788631631186573992956167185187449926302323692901856327363663511608027628234760441415165245120592465079072855441470745022126012734222490444373188549346881432979550016122421217102698248051071138100314759948966461099048667221074655926179489999566525286981212335866683711634028614726124248589261336683890954588601056822496043688929263238403136663686216181386028088942352134224140214492971907839992369839906904432837421576569257078282585869246341388544071194674616146129733147710094442732514533233700579871741342730482210919992849884196405428046612298089688280602505345644381760262626287164388069195220944090489066129398995632061979743533181529999900484044e45
1 -1 -300 1 -3 -500 1.414895837352078217133698824261986900813548717348692350501349522815273871313868866954964533992174548049253877844608052003172415629591127754572843227547058655109037825070897013510180731392455453808975491570721514159118625344646965185732741273496300440556754664683628716250575190755370693306748166132571765446932779870431692199944471919145865964833310477624560695461752559592576611263825449298655573717457767145066768099615329009911251235227303799163813162402876079485155686821938968983479165375634795863718201129681188983093344038954172541783351773459053437406222265473642982654822955641072785668085894790642822681673224294442648954233315252002716019454067765302104412800423030482723030612079815221026042205280165324428980248019236476472874727493186594194807876892329399099987097553370388139399693564469194867300858583581478687854831417609097196459567502463331624995859911726343816157690831493614137725403153162381102874872905221907742463970332524179295684324216375718062467710688546678927729591948240e92
1 -1 -300 0 -5 100 8.905010610295884698411163295678210342037912456281285743297872652508220948717443461164300501664557025190310771572130598150754638333294032515953376038099981742077178088910665860247766130628463310990208366226804470381162276630451736038053616017769079255512866027418017547179670352133420546457172798440984240397575689853201774409763422001867937246053674861867792181268616945270876788447240160294560125349273863356916287954762762635209198792910625565016178672459719704899322143293410559845297766017248116054009946615813369562412910955537026510975203831238487587648247581516412608760668972190675095768607218411732688938203939885242516002936690351209345413166006016357945376781645457335937963594183920607616601319392550126969740204277302340212730561031248226489902239059491319518849990135906533021811159545885567776849677563075740909109864617563382165488465673453076907616489598955669919176087880795438893412509011599490710599792137524092770890956257411981191614172597492316076349198826533816562158498042994e29
0 -7 200 0 1 -2 4.683508261306163903949838905566738719208582059543715214668003259368936679718995836060437104217944748817850562382342419040710481624552951500226752102554573557871202628167257697614056151421924914968347191144692346338323337914573641133952398368642894593505367464253290488899647730497250468228262874596272686037304312593421338304199357588511786413274277772767851740945757752740173226646907699362770795002609507564993027297433405308578008303847727175435690488821914307470719780816983011537451056874152136136068181199233714707576483385054521386854011481981123763092834792032312069953611655523521198137734096956539587944705690365959718656037008363751371710383807699912229335058545098436924598692617459791018293550793478338062821821178717215303542560326294278829113578554949688577740922688257440223857679005542789269123611379533137840497923218619745214049304895998897578334089349322968988238413600640786760643621886722490085011316966726993939871813555397193128453000465307319855999387788398327724315606433190e-31
0 -7 200 1 -3 -500 4.683508261306163903949838905720452081826590647756759651398147618149845953730040539960198153913612689879833003191390776928205662839350930077409021236380441281324955541541264736259914331108524820599188929684562959786193214557815305902540891675496166231629495439440590631104261176521119996119187818852417620562889965822379061373749038284780182140106697840154924003682825055613514118321773057878775617019583754656365182763385033812288166104736977673659054122599987436549380358645463976483930756875652795415598732425858850212703857201234048574812335945681194743883182700305847135905820211020811042153760814322433580044613212336632506272099099777748684805819436013493715846343786879827518074981666675147608646581828888079735470228351971346215061878642359830068853414034733095758755771757738367914882372408731937266753367411688845802650626908569050577379196952136814819979211793617300897087679310572128644372234107959093043619913055993374615025130208452589147985033610592016693306817620733883647130435311301e-31
0 -7 200 0 -5 100 4.683508261306161665807965336742926502893816038471176612104465163490747334904125181755990901050373831597179201601111048418805035379151101349162793266644875563186166656095352456275540336900699557712471115920743151600950974961245223675840962216386531395301246277036023908295527001242135570356183818757218675256622119352985217284083492104084887361206414022686253024890892692821419313509971105206711977225282984130283367167461729230526401257190128870317456160598863445239622831593334258663675326919703859258241165966785193936670975870548170515972914262599136432386916459584900374854799447433138269073781986286894072508000708940953666741955632029477541445120407723414432883166268376301757138946233621786993530511039409173042328820832171019952159170197660951585628248443998551945081538720727725663825364347446481740820493016875911649461533767394119668260773467858636816852816700352843161076150275038016360904384386721421580901456463506256804977071166228963639383925129433065942253527883838050682240231308808e-31
0 5 -150 0 1 -2 1.685750354812596042871203657799076989500800897199957474438586609615065836836146454534671398417237614382406552423154010869065780325685011883129651898578390832583583501313498424562184107192736104706640277548053738866348502893483020660510959318677735020493435329668821529597789912029901154877344370546415040538619175947205810686221185633952903693908863069702901601498418919298290550539400949523262802532877519606216137378232994368444676170412277991843954088961915845803119091818666581042155751332647472417250278930592836735276109161139773468367077010430727669753825678794884899333999252066993808075698025227056601319690371288877885393041197233504704500296505333339448181785028427820442607839463977159511086846678030345841412710663048958784841770330334942186776949611639850191944626815484994313073932064179675540026527874134640914446618530614357758094170493121338882785165504344356634707483819841446721759363032010033050946788255791220036294910244136336132014585468578147823438379012017720495669841065367e0
0 5 -150 1 -3 -500 1.741237833567721631274448719889992323027022891863681787024119062395839313527657563594105432811726229112172914238464001465032976026510760989640019003225539758200743689362696235543527113206587379973180122353460698992857737265563547170529168089099013718145401979566296051719378233748202550764356171884233284430291207775039777431439818618962734151817803911199794153701349164447619200938403568831946666090663717351061871185176463437813098467313802244954730982888742361629385543730658384020109494760346324140184243130341552020323444210367634283177457187315873146373567341201328529477158099447151007690155918964495279634756675387233098725173675726325762496254025740076583710725755209275131927792543405386928538565967984158687036183983140615538540287656360456681204857883161319776042393041484159808445208373197886871008027620791182902775713088154654286141627500236658936422066038961646625782941731279113921117505416800733931991726221004737077557574348526884450617890693272058561690304567128399644777637365164e2
0 5 -150 0 -5 100 1.463637485421831755984650542169360757842720901580971333103574347392714331646198809943615878230542979460041779235350149057815411881164535146142440063516637388929006896912902186225670987120508286332093090179775101782171505677540798624127981349486830257999014855632477416006690932106098436876203924136467819099721628710344938779963819113679869170149045219531567657617296546046104095687548007604227311705573417052417910734384172704700471975642161176366803109630168878600918419278206951386898629985518103577483144012242420187918172510647098773836435135603774851660119073399206882335351767358971283531189765968466604482906582492388943330575489291186869121525643315512138142609395723563966497010708227984692265923828643155735546100548775744456815645002691304734456404641099722788680745884653608581802357987380984026151339709756741810412839031951785568292933265280862708565776673420206980449104122601388721539658830817276920317677154101337892154496013378616487904307019233473764019107803705237405261538007119e-14
