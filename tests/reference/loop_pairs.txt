0.25 0.2 0.1 2.487873590421893262273988675399739380753329497979179671233630538053306191568496210589099536270692213853194609453661025925871323008259820087030160163239019564338084309786529200650146664033379561711526505442273050121005719581360182420073496760479409273038904600553917590476444670871722980750566685698444954413131465605892712168370659444738591443773420966884441750306693032761318027121192290716769640759942438951446123838280779965495577521609388411399672693928901545521862800050877536101862904842497538928355836320030016942940123563028085258269114481033654200854082745482208239279446754871037150306732000218813702767824334797056344262122645785272623289477195283150361227938145966798495905616842814105084718347138416621845761035242561609641067887556691928743005849874258939695612102505793679673700708397704827163835039942236353044475602466181546507522452830258455788624997716196465046703469051272014083075330452749884608953616004841437990008706337445084858059638387752743348505371191553518645929700314844e-7
0.25 0.25 0.01 1.036664849282081416173704637672754280238642335021340109092077988578387698602900591397801609607391067394656356915816184371271237384693818223688579483700648496419080078255204075427190376797405109757681381992408942112790483039315559122652283116414085343370818586215964746956562657843371508878404446288069020835575502298746146818931330395505786418930410643734937818947412360349557605435579105609028126483117852321790743302248737886966482806585956240269601856671481667275334975460098628881355133610873292264455327927660537344721846689452175984231103114964930647628073424964300737994079521973202048167117995430278674966667934887900580427792798042838378763264290472019707661649125990815694335225602763411987661334779686092683341036323478227628009818369229468866736819996827220852775993734804174822045346802975842265270660536614135667690542639575338698310975687516345785084570159004994537829787673317670331646159629686785837037533251019513586249288559070522159867103744044402474893523043958254548591550245749e-6
0.1 0.3 0 6.874621646647784695333886253143265485576056001081845454949072706381802319219413467498292674092935181370420060853208303951781773989483963217717817183832051056348946779087798169996767298252057849248508527476296819329978353166956611901008444000594124272704184041869918609358658902784050210377488972538788186005776428277581469723810951989566756811315753764096620820861512283154469612446074787671482095050559667785151808905963555586866258983143942703832608990237572457643680672952810230030982699781111434955589223488039021774691254361048231481178898137433444002948062164499241554706165283862646172318601613882171857188721986738754274157400602205522195628606633478524505709675743422450342088606125838234154687932184878678097708100762808309791222109457406409223997718992540496916936846792594809532003841660805683985086383478601982758811971492627593523924174638297618852464062564262247673052792438946196783352243055248831486165871239204625264614992034848815874559680589045909369783762471400252728151913057941e-8
1 1 1e-300 8.681539586753482654646362980026764697417227058956585423410262565998766983403892046777806546540544136854684020142409247873323751498999005929735439697853567537817592919191164712630927628387999928848476208094107779622089102780293904345440483982534163749465244977941475207477531840927619720000199245467548325898138164318852285377030075421407428510999096370681169223270111967954296121644837529314024529796173776474057346192181718228003452183450180444547497495724419422959615794996718442353592131793947218444723926303038048155794058393609678839645313351248848009569648581855594011814023992343981500519351471658302092026993692816085479615804230732155029639271797076374647114880223118960272876471965315835509675265629931567279668188508341812314818746176736351565385222521952994416897873405299310582077888958407074430137308667487749340777089365355796320623542613969912080079817127845180223422330358847852237639108600537388263581787873390244756819351161993189378453089951136556955580850815721765338092051334546e-4
1 1.000000000000000000000000000001 0 8.690524213447806571571127057444710890027393600992015540483638766580978778161607569868010072813718215264325019599191715499049030022402165976479959350989122388441584202406518937423817259093971411200098683940212153284176807168058039554241318253514556922718282068957502266310563735485687689538855971148859065291514899273285073298557509274809629959109833517070698724488536600989709565172224264701986809265833000791852271374111424752352978007814027407769083943119871552282196280680898765779699751973145485959415382219258582845119232338028990626080563160354194501736620550291215214516218161667811018696718642210195171465894957378499152014701346967034383703842263795657748352868066834275555334629936987433666871609583080512980681875852815712141132369550476043167867074875495745578506397521005698347486221628463942858503936038781884267493233443777637433174522690713936389760954931042799442570790140048785380520264372674502356912109200522063644815279607132779922835008112979150082928765651273759898784092340152e-5
0.001 0.002 1e100 7.895683520871486895067592799900920908250959525792632501130679500976035857935364194401418722974841785459220731019218515262217878497624037382088494142388158128792319884965260504457204832986272263024695482214881555687667895698105561528216854462937384644030907292427672676074652409270874146433230479264047563293838705804387887576419861383016343851339432062957971440362154992281172129547996157531121761949525831521687261018176546642053485980895519828456010423961612680336273980285489298989376961777023077204363587948531379262411321738228227929986861739577186092077985327745912371392207746475999868510637544530861803851485219870598382802126225239093080716610040650831913071799155734321589594051208035557619506863784557260147636920693707195119143089532093479721491111317536391608164236525777518680631505696675252956044005220730794700786289615483020334183048308601181096465878346141236861011018566237825166111932500940045349446676516077932857096919492074692165869752414682866991571159507979772617266905349937e-318
1e-200 7 0.5 2.798443021980915388394210542328026188375204132649539876989620478895520063084494106167676542427567521760653051428778792375531731471102615840968092104608450107542153043419617293825617128255815667295990377392845734295151250748588061049674645037889015302447124902951255049649166893759248025992922134054180674947637700600143649236734245552910367936022107419898879384845208220405339756094928845213411293238253208531905550171950978736976217224985870618178886059726896037161934315838473469709932409199345989245884204271114539156178367624183393609409415466352072520283502700257285313554856812122105192337000855144700905515278595288638571097390641988105527737888350999228588285540724720074622876839470933802071163173208182606693748152494516865944830572691215699750491217157955674924179610531127728121898811411923900159928165017531048207414236381092871320744263779163964435604231051208909515718454222313627985106108696268346301165439033817903513756161354489121939720255746104027698991655716484309215189758932755e-407
