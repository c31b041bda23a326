ring 6.201015980783839139669013549798917619950109467378672701472594809016963982654451294629881627929282427213533190502994186769501891730996561199019012986352864644339597711101676986482628838372127415742684564428028667786930339011666087920952216214546002974378017601276289504150225510295757931825832057810306011567041472804448998682900281738044312869564903467964104463546432164014160704495068615274100811139671916662728041404306959960664026991633934081947614603419530772811671858705728835091556371978542818562011922950963885057288304682499041316601292001020127813868102461515673853689104576545377487906879517556720052616694502977806457281512535701679604156705655696305551794256786832848542214435721974352812541168249273367640865924447123020439345806206650089280273289983702655975788901993571020017431802723721996728584146069348648791295746672192117232543659681193174876607362261897718793351627255524012206501922976161220062964524971669915071086656964094767905966601542249487418828557817067886927840092347815e-7
two_layers 4.665641611663288569015365774641033308907126040147531553964647091231065993096954443733575242215391560906363204373811985497136857809149990636183323712104709108874552923120958592712425719368680065308599297924284089334922876212588999184454937754811965073481666908393246910801723703689178129242734238382295120034922440168643209083916958887114319105949686973000741787488969876805445679229602795252754256269179930434505533207813515237726088099794541689285956293950499969950811268300669849169348090501196082328671389335028937465205898832445818665620919601164582320884631719888710817089424324072055370494252487140610764037839608087117642036687586852600126652641020136975631094828254104303417501003412319410422668001341846891332133775980192184775520976842973809763608797313720401035949024701365003221303513664456749082300139187147651737385138050006995385993941445426762017863613470446420818706861047411299749169587010546965288899117432284984299265523367434591374303861795431061200306282869018245747796569758529e-6
opposed 7.092606224756097876124132693323088218070820713083693691136526115820757152280474845038116656611501341888772116445133954758866823313570319770067866870229987989024315087458276348089401960136043574707327588687226235517221186866423686171063161022980888752501009857763803496712418604033651006844003926000559980052825889623721812896864947905702171605918252530213856218460158366908977353160492971319909229659613061757363845722646315781268054829518608885540317019998278552243530006441829851293494163011103043192954998795201288814932891976443925542419024379239685778029499340036760902570154292679643319646993514562992262963951307309805313330519063687620918295714392012550795691926636487122030674739142474410774869862798410788318395707611582293720357021723955652649606695114207703580194555286256893489934635134924868023037382056274028537016579571530895802228509306859123617425907722916113285215290695175070243877615108958815891172273399813092553292100069200335840731974408226270178512590600071141833600384828772e-3
