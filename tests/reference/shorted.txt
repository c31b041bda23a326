sheets 0.05 0.06 0.1 2.757268767531280474790220132669134882151566920662135765469989211085175291531271120620169114584184671369471477020681423477474147098293622407996845706837024901725764071699945052831781217827066455656004632819113127368429887794546971549398888896360051947648566664837509005235813902012346742147123159917363576032246036683709515162528352992571490192362057697389889184701216723115718711262107412130583956496827261131973814313141977500705475295899384056281422772359982607581597060116623819917172901448007179436400615115839646742256285753641860805481800825355245774650224588014203316433339396257343047826727339398851726778654099392860424977609452249299698380510104913084533877785024695331714550275659892296587187580899839753078445037553928942915710296308185649602333733649341899798026492334233580257107770812179439685900628126492637222673475034176697016098347783828659685908309109116397416390680044002688162804312791191104036609677446934263162677005886087516901229700257657550550050056891123461707183686065509e-8
sheets 1 1.000000000000000000000000000001 2 3.947841760435743447533796399900453984175565177180708062046799350818835536043876399959252547480976691445357267495681265398810109568544040137272155679051004431244540477968513530723841824286187367616876917783575461751508633064587776934079843094428697364385504370065799301637025725488873099544494819975917830365311430800660397767977360621417701291657356581331183735481919915824075425808221255804396968947291675855983130762537567626398741242016495325821578895876221224537750990506770361008825935600312977413975088243598875153044684880307187358202679573624817929090275341032600305826776721857817945839113437927934571782716492181330019143993269905589139504491163381862602438509792504434260394396996875995423913135872783109403671508710377511445421354572642648291770780272464156421434264753008858920212837497199817809945677812941543438979158847171226273895178606574471833208431204140777782326821095884890431824102535719509928606404297162277054733050723357577763495359278758386741924101955362550414875531001779e-36
sheets 3 1e-20 1e-9 8.822089674129395489565412148226871643499918589136612213068375468956985121230114124578023266120418685005421772716807506820318482857062869734352578351169132408682909228716092376390174492365240880570687286476803629175127365148162070454738126232451891790168454672376715360363335966772962696370752877370434883920904267899011624060492368922501038039842869243361027612066975039891801501051211688648080581490119239834414968385867614781858129536650202427647514461103574076702121487173012564266412038394380415701452487577324589298539254444830886493816976475534265311223804585792328870738473042127942294613648915966097041972764107188082667268204722800504098806835895062764650996473778641360461436782147743776341352526160344084926522370431013907046434437537706416588060066079143820082716943803123287955833290178491270611254323169896726602348286983311098426295368921806076684445023229698615409476431722928421758820292866852249571528320577606501367248848536776952616184644906439190578572759393124899364253765302316e-5
loops 0.25 0.2 0.1 1.788207953010116546696278558564667361654702349230710863503510699349695483153971752730816518959495932905048768214350223972587955683249932735606768709735739032424579220083249212599345464864797592882898823451226010152479168344175652679417242018927690372911636841605691883327800187115869581380254229017736374209336432155712169021952683848754113429168859666386556500470597369208519817580694918816824650177938553620899380599886514153118925060755891700221889803358421599003979227204655932811388038221723752541942301975085490716408114126562565929942293805418714629106459243967814175813305677262209818569495454612944928070757613178270760884121520695981564952933784712220869752802245640706070493405641077185624033398391853396918238435604746569458753321831314147575375848996827749255662938061274672283676355388710369432087509071799952676874922774231873533347479750605661902213436048535964205739736270091199728240249649936687665551006257728341759475047886238587608998191303319642241118300120024098988814333451394e-6
loops 1 1 0.003 2.435867485104671098154455799425167728127034441383271376180159168908371683443709621045810046290072382196928465340371419676791218097961397002321006654588361475225036010328712041269475057150475806053031104648831950534947197453232043494725950333810903302960689348265553799576319154611727543760605421817997859823399961373638839915259068031365579451670430699014539730352664931987632509808945674284797553983304434759316685944418648987180111911917678714584419224317418356150616498420557209482989390009484527175492989625254088519291555715268861690249617281278821674178777177537793218691510055564583005169081665757223689702211692571983365549612830119692686138120167849031797852042955203179980656454140727721117756680879790974943132140024036653088766129319408129193412294969701790271093120923229563812551744655900431398308165281060717732108934781412875808294590521220619733406790527408235864686715665901090927614961652706589083244442607802214375851174916632736890962916929918963476582552500089799487161043598313e-6
loops 1 2 1e50 9.094529745750025064665032169903634070991023270627724312954645668916596586675804899606437253797266799579483135578125927813889752947875282977534776384808625507591828323914713859397798938925450101529926089399255615411053068151365993664061192256007068384321175470570127011796077872762640600978700576313183973228415660280887550876150313049476154584814070348733001902098486852091593396957940747100161202393072480247324888739422033108864120344228296657413757351704335850491966151964307900269632654725302245875013691468657724097468915761660269993689333951257759687810893075591517218043159303060028005445317034924076772237272424499614771094204421163676251045741561605022028616661973608157063834613466881717290079539986662486079900006599902876742684317180228157078193154894813850077905021721238231264062780474172111300313106621160549084550282154088600970632845703824926334141688458677766868010671171022602016710068395422174051058537273020368646620981904982163893637220064865510468889786477173931882360406101138e-6
