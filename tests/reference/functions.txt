pi 0 0 0 3.141592653589793238462643383279502884197169399375105820974944592307816406286208998628034825342117067982148086513282306647093844609550582231725359408128481117450284102701938521105559644622948954930381964428810975665933446128475648233786783165271201909145648566923460348610454326648213393607260249141273724587006606315588174881520920962829254091715364367892590360011330530548820466521384146951941511609433057270365759591953092186117381932611793105118548074462379962749567351885752724891227938183011949129833673362440656643086021394946395224737190702179860943702770539217176293176752384674818467669405132000568127145263560827785771342757789609173637178721468440901224953430146549585371050792279689258923542019956112129021960864034418159813629774771309960518707211349999998372978049951059731732816096318595024459455346908302642522308253344685035261931188171010003137838752886587533208381420617177669147303598253490428755468731159562863882353787593751957781857780532171226806613001927876611195909216420199e0
ln 2 0 0 6.931471805599453094172321214581765680755001343602552541206800094933936219696947156058633269964186875420014810205706857336855202357581305570326707516350759619307275708283714351903070386238916734711233501153644979552391204751726815749320651555247341395258829504530070953263666426541042391578149520437404303855008019441706416715186447128399681717845469570262716310645461502572074024816377733896385506952606683411372738737229289564935470257626520988596932019650585547647033067936544325476327449512504060694381471046899465062201677204245245296126879465461931651746813926725041038025462596568691441928716082938031727143677826548775664850856740776484514644399404614226031930967354025744460703080960850474866385231381816767514386674766478908814371419854942315199735488037516586127535291661000710535582498794147295092931138971559982056543928717000721808576102523688921324497138932037843935308877482597017155910708823683627589842589185353024363421436706118923678919237231467232172053401649256872747782344535348e-1
ln 10 0 0 2.302585092994045684017991454684364207601101488628772976033327900967572609677352480235997205089598298341967784042286248633409525465082806756666287369098781689482907208325554680843799894826233198528393505308965377732628846163366222287698219886746543667474404243274365155048934314939391479619404400222105101714174800368808401264708068556774321622835522011480466371565912137345074785694768346361679210180644507064800027750268491674655058685693567342067058113642922455440575892572420824131469568901675894025677631135691929203337658714166023010570308963457207544037084746994016826928280848118428931484852494864487192780967627127577539702766860595249671667418348570442250719796500471495105049221477656763693866297697952211071826454973477266242570942932258279850258550978526538320760672631716430950599508780752371033310119785754733154142180842754386359177811705430982748238504564801909561029929182431823752535770975053956518769751037497088869218020518933950723853920514463419726528728696511086257149219884998e0
ln 0 3 -5000 -3.464637290511058437394765362053960314672853181243453521151665353133330615555254969062443019227279705621219435073787470802685233174564722265342300956304612532243034691372673794584355819420614006395713008006505693864674456783945657203313270837456895117407211582012088579071143106749015552920936723901328853349721642729198416225775074544169737035292612536478609957096739653833546115950135399939346788390554897586667512280967149915388122042983848892132344825823882948309124585199378482888733499183098497378656205998303811143451370008866343206407745574903734790356520353150673529968736991970520192390711353186517049889558849859996753736103224744491236877036946113615617753789518438818694175650382913014053418918722132948277679766085021752649061497692330576583540497459864568107275727306204275599367784690135923821200061282572157635466375073185673594774790616013542222498887242986345420901107558996543650429594498620028659582270844380078231456110928476968372773006427589963429483746547867385826111629974276e3
ln 1 1 -2000 8.709809816217216675576195494778872295859103742705388616643493229498288853406267413784738750799787881065564087177455120636204302371988336325082790824523036861101510642310297318447709123389909423848058563741972347190631037097171023413380668241414700728236292773514839473656091148077736590843829271858158119489111346172569156704165450765756969786882964666248393140109267575668656408298646070204782097365838907453671672111084786993170266671074617066361875947135006391938516720952066668786783643050569131627555772825443192202344728299862325347122982599626872616462694211150589984160695878009089205793496692329438744756137590122815702439598590917079872479304929442765424431540289382329900257285698670064898386775867108499934031870859278281078882903979982464818349320066075663618009562889496526548171115142812781730972279940787509202842003910296541278550459745013225255200391880404767143035858631188950796333789504795633471352125603819306307734460650937586137680819191710606777285037268279729431372479851275e-603
ln 1 -11 -4000 -8.344686573814116429454325834055520865896703512239831489244798952646690079010369759627935038344824804037839233669030468196061378720696091377770921327042375212370144756295825355341860919430986614464572856556486068851409487643338339417691562533873384796232513130024224579115388020131021403902318350339341994141974227796107838544277003696807917373636574372024163012604227945697078461020500850415022390225969987122310242967277364948803531775746291932588348144482703497050135961284758225105446741541607311363417286289156452073589999074940812077459317414535222588711856633387379509017308797792205558707592019195370081051758478698786609469122168110704228096148015409861765837211397489819047159022418417557529811486529560470883012315532091612095319049611832950564973794907048661635195570516564184235133653456233059615875956285519000757278590474319596721770813918069824626043723604562443075172716403698078426356142435092606167234907981803404732459151324574182549417355760264764947835127554936816214607274766295e-1204
elliptic_k 0 1 -1 1.854074677301371918433850347195260046217598823521766905585928045056021776838119978357271861650371897277771871037459802372491259744655273917533869714367985809471637411313296651990823927642033466719466312352317292755945520485620032203982170707870993411651022587420161879256129952674505075684847137227236233813650628930295327637552308196743704984036381318586576715235475968461224762031132228428316729001601395034801883724008348030467456228646649802095928970505216973657896935644486468330887906967389602331910260664399613639122921157932236132644981247082863532231568844672277051280826481475479950641092349629215895932402816570580154501754795283195849569910510776256478152963684407075802503560275579240155247101292290543074292567751441482362270336973383436984825605995072494299292123855376249221760084221416297512815772013973283183743704704124069369041631180882924288484785438075216828891356465042409990163827473254072694390291569491385759137041336286541192461864723763600676351989626302264711281351513501e0
elliptic_e 0 1 -1 1.350643881047675502520174735338725841349522366924354545323253708857877890836127369040236077822491563609947078331346606667794611205243072488616791675175685030323982112801178520848796264629341757500327517125015301083856491252782212583442168998532746459441350242383512913431400505327531463928993743312770217117884922485067440616325250919018710662341205459277273657334913785246533705394041235301590292203791674808201813070948101111613130195682830943841807309416025557044557668224261138767723700640633708726418391459487005381704870962136595433159790434437764533790097265395410179953556884381521480738327771599942305359020952776347631669053471490087731095871727002337173133366064788546974262736984803130550621892402943435477548421048461613474816778499268694960545706304635429957891875057491841972733350561884688765095542430912920807187806079199501760863710918076165145816188229203981774288740630683960272406365147054685067020770754794005643898858570386947542323783062465658826443501855627370780137304417419e0
elliptic_k 0 5 -1500 1.570796326794896619231321691639751442098584699687552910487472296153908203143104499314017412671058533991074043256641153323546922304775291115862679704064240558725142051350969260552779822311474477465190982214405487832966723064237824116893391582635600954572824283461730174305227163324106696803630124570636862293503303157794087440760460481414627045857682183946295180005665265274410233260692073475970755804716528635182879795976546093058690966305896552559274093211641120475524371149803024570465782758496463143620041748833589060476615433525781394983032196414584489806924931675464903098651516679182017834878293166358505384194717414212600413029157632012879243421880642964749477411642125878231529668335585796054840755672645304344757461444230128925315838188326392068731624484322580960021818405700561321586631316529966693760779698979217526837008655734135770905818979890488061624101983954388290373307344802484711068439095039240681269457057043495038706532079169237324898849719321077426244572044282866226964257065152e0
elliptic_e 0 5 -1500 1.570796326794896619231321691639751442098584699687552910487472296153908203143104499314017412671058533991074043256641153323546922304775291115862679704064240558725142051350969260552779822311474477465190982214405487832966723064237824116893391582635600954572824283461730174305227163324106696803630124570636862293503303157794087440760460481414627045857682183946295180005665265274410233260692073475970755804716528635182879795976546093058690966305896552559273981250738842274042980735949700320762155424515485986213631613607067582609405961420613829754158505765276453895845607541711390078100867995636449834526838834209621761068843413573170929728631977160757935299587797936475476018504423707139521123944103462868701264283466824677203402590188030888313936582983568449975586865677417412956231545359170411229465002065057765694567209323424995471244688950899491025369191119515076214650902633144918008113272375184436235162151020170074151544216535369287190528000015155047446730131270917665808130818119127222888661523272e0
elliptic_k 1 -1 -3000 1.041107065201037854744682646430181205249401201809103391689261374259077220198481462840006717148620868688086224492897169971995651394108712096663071468955884094819952811384213895655841172013085293553627271873277475928769158953709367725547961863598150677567876191580416657180202697266464567215038057969698126439022204520144303790621004358685632194020389529453459989858948317686325518527419935631237103144281523848388185358331839292653307632695503452487259189351517949256584366804068957686544382916778109916296096951244299652342691916077635843478257295712382134092371451794101163911424482004617454577693155657292365416980409547626104860598682464627974099588790573056749996031296574666817997602760319741324931061753548878480660878549925132103918587262212335743000270303234991236355800807482306722444491318880923722958257073528309304892898093293508415648130599058075982939470267592084159083393397886071976817788676681302245814011268281351498396706064036987276923959757855206710075720860761365170140901290614e3
elliptic_e 1 -1 -3000 1.000000000000000000000000000000000000000000000000000000000000000000000000000000000000000000000000000000000000000000000000000000000000000000000000000000000000000000000000000000000000000000000000000000000000000000000000000000000000000000000000000000000000000000000000000000000000000000000000000000000000000000000000000000000000000000000000000000000000000000000000000000000000000000000000000000000000000000000000000000000000000000000000000000000000000000000000000000000000000000000000000000000000000000000000000000000000000000000000000000000000000000000000000000000000000000000000000000000000000000000000000000000000000000000000000000000000000000000000000000000000000000000000000000000000000000000000000000000000000000000000000000000000000000000000000000000000000000000000000000000000000000000000000000000000000000000000000000000000000000000000000000000000000000000000000000000000000000000000000000000000422931256479278252131294451429458325324594166107874322609604177985085462411320588890158465876022123e0
elliptic_k -3 0 0 1.078257823749821617719337499400161014432055108246412680182479458250480822110328143817483937890722951275887380559518592863897170827996023215238564449025852824827263258681659224718487413335135042788064776526742646899529447765948296506086500337739267364400071297948464388163440070181422821216124244585549336626317092270191394977150478344037625773907483651231762663380512492521599708058585478961839140306581661754925165558141665982252609655247103050321052019376522404275419291725567509307836709446970757098981948001191056248606855317474766522792102987810544992297692897492401662793144760908790192620515110521172050058430724737802620380870778493750954538552803722679990254207805040699595454375712934994252245627699363347619785739015539624858935776213770040334058724128230742333320141094914318760799380817277659631776800941669310413486841466717323156426574326116371841623998431613358196971864398058189628811777166615546225596424156385079983066278183893603015911375427230377872701998225771502874968129241348e0
elliptic_e -3 0 0 2.422112055136919049607125799097957352988479599471650206270779088115530161490638037073350236858395979624496375396022087476036293158599638922008319329904594424995394896092503389670524869606272532900244698024629114172527231221841435136368919890086941658967902949262598393866670776567150515654552601381991428181779413664274379804902793122549782592077436070351784537479277909103572816148075693309176418417359562220395072177585429114770600227122676071616247550254729685033836678608877579729758878275871056455868045866164697858730081659462886313717878776418882139218516722887402008958226303022265620944555753226985700806408025091280933964236259109061352065094511406714413911623838975174740034305948892385450201926277384465862432122147131167088884876436126551599345216461196874178610780525897474086558784224716934954889024019955371288347327122984916029145075756570943524772594023230169917538771759200718840437815311375738962434093385862217919577741161297940882138015352001124847775966126045244783553871145715e0
elliptic_k 0 -7 200 2.137041022706227255680141023048677148650561528489096761496825072773797484438833321377805335516440719627596800887736773250806070576490798435970514958767957067232157510915126037161321585116421407669719456551375638022495696411203870835744172177202204070905696474837276511289862795567785778352094374891830470169404851462742607850120988796191895381553490104017053748921250357302011411070302282929773540719740756309397869728501226556003580033718138517489689583452496866924262761563187037764470162944506090438572609902830026888061696803809004576028737295573511661914267959974929506124280704401083782143473465957183150203755404041185789358004253738806929228538199266822850252985457211715677632838277976745916798298201364012195061178551398470251543055576667649279429078877472394286505634111380824941595596191547832377574809729567069878488313944326175354134558612100147096084160108679220428632914325393129148681430212073190508909343549628492678049732743580538379779828469766392285827662501714310876047919618795e-29
elliptic_e 0 -7 200 3.353888237525653139037116850684217316468398621172553864172007153914972195077759922993484153403329713085507771247609345104605402855556758274913405364111725059660960880683010998948737195765103265990875329466984469694002817745595470903935708515703446646098930232485506298511684161064521765947133892831717629344974214388440989605272133601582954496547225561854922495893494344219131216648445566750255624823521322316892461456390155283584358823447206953188341474494289666083480404358025376166389102580339536202609747250451037633337994027303296095048093893486700234671308302399612734256195191112674794643844146780851875982138949959145289654644048745201027518848732248197338988428119539486244657865055773300072725611532864288740368289767306556535380787153219534834890546905412019892888954761512877506579217840202881765706964093452911091109923473369248068331106035094709718104274519943894024618204552251856669331780285677117810670426363829926108196029287447230323747140422859429839044274415095154089792781766644e30
