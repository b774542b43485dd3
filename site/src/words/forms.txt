abacuses abandons abased abases abashed abashes abashing abasing abated abates abating abbesses
abbeys abbots abdomens abducted abducts abets abetted abetting abhorred abhors abided abides abiding
abjured abjures abjuring abler ablest abodes aborted aborting aborts abounded abounds abraded
abrades abrading abridged abridges absconds absences absented absents absolved absolves absorbed
absorbs abstains abused abusers abuses abusing abuts abutted abutting abysses acacias acceded
accedes acceding accented accents accepted accepts accessed accesses acclaims accorded accords
accosted accosts accounts accrued accrues accruing accused accusers accuses accusing aced aces
acetates ached aches achier achiest achieved achieves aching acids acing acmes acolytes acorns
acquired acquires acquits acreages acres acrobats acronyms acrylics acted acting actions actors acts
actuated actuates adages adagios adapted adapters adapting adaptors adapts added addends adders
addicted addicts adding addled addles addling adds adenoids adepts adhered adheres adhering adieus
adjoined adjoins adjourns adjuncts adjusted adjusts admins admirals admired admirers admires
admiring admits admitted adobes adopted adopters adopting adopts adored adores adoring adorned
adorning adorns ads adults advanced advances advents adverbs adverts advised advisers advises
advising advisors aerated aerates aerating aerials aeries aerobics aerosols affairs affected affects
affirmed affirms affixed affixes affixing afflicts afforded affords affronts afghans agates agaves
aged agencies agendas agents ages aging agitated agitates agonies agonized agonizes agreed agreeing
agrees ahs aided aides aiding aids ailed ailerons ailing ailments ails aimed aiming aims airbags
airbases aircrews airdrops aired airfares airflows airheads airier airiest airings airlifts airlines
airlocks airports airs airships airways aisles alarmed alarming alarms albinos albums alcohols
alcoves alders alerted alerting alerts ales algebras aliased aliases aliasing alibis aliens alighted
alights aligned aligning aligns alkalis allayed allaying allays alleged alleges alleging allegros
alleys allied allies allots allotted allowed allowing allows alloyed alloying alloys alluded alludes
alluding allured allures alluring allying almanacs almonds aloes alohas alpacas alphas alps altars
altered altering alters altos alums amalgams amassed amasses amassing amateurs amazed amazes ambled
ambles ambling ambushed ambushes amended amending amends amens amoebas amounted amounts amours amped
amperes amping amps amputees amulets amused amuses amusing anagrams analogs analysts analyzed
analyzes anchored anchors ancients androids ands anemones angels angered angering angers angled
anglers angles angling angoras angrier angriest animals animated animates ankles anklets annealed
anneals annexed annexes annexing annoyed annoying annoys annuals annulled annuls anodes anointed
anoints anoraks answered answers antacids antennas antes anthems anthills antics antigens antiques
antlers antonyms ants anvils aortas aped apes apexes aphids apiaries aping apogees apostles appalled
appalls appealed appeals appeared appears appeased appeases appended appends applauds apples applets
applied applies applying appoints apprised apprises approved approves apps apricots aprons aquas
aquatics aquifers arbiters arbors arcades arced arched archers arches arching archived archives
archways arcing arcs ardors areas arenas argued argues arguing argyles arias arises arising arks
armadas armbands armed armfuls armies arming armlets armoires armored armories armoring armors
armpits armrests arms aromas arousals aroused arouses arousing arraigns arranged arranges arrayed
arraying arrays arrested arrests arrivals arrived arrives arriving arrows arsenals arsons arteries
articles artisans artists arts artworks ascended ascends ascents ascetics ascots ascribed ascribes
ashes ashtrays asides asked asking asks aspects aspens asphalts aspics aspired aspires aspiring
aspirins asps assailed assails assaults assayed assaying assays assented assents asserted asserts
assessed assesses assets assigned assigns assisted assists assorted assorts assuaged assuages
assumed assumes assuming assured assures assuring asters astounds asylums atheists athletes atlases
atolls atoms atoned atones atoning atriums attached attaches attacked attacks attained attains
attempts attended attends attested attests attics attired attires attiring attracts attuned attunes
attuning auctions audited auditing auditors audits augers augments augured auguring augurs auks
aunties aunts auras auroras authored authors autos autumns availed availing avails avatars avenged
avengers avenges avenging avenues averaged averages averred averring avers averted averting averts
aviaries aviators avocados avoided avoiding avoids avowals avowed avowing avows awaited awaiting
awaits awakened awakens awakes awaking awarded awarding awards awed awes awing awls awnings axed
axes axing axioms axles axons ayes azaleas baaed baaing baas babbled babblers babbles babbling babes
babied babies baboons babying babysits backed backers backhoes backings backlogs backs backups
badged badgered badgers badges badging baffled baffles baffling bagels bagfuls bagged baggier
baggiest bagging bagpipes bags bailed bailiffs bailing bailouts bails baited baiting baits baked
bakeries bakers bakes baking balanced balances balder baldest balding baled bales baling balked
balking balks ballads ballasts balled ballets balling balloons balloted ballots balls balmier
balmiest balms balsams bamboos bananas bandaged bandages bandanas banded bandied bandies banding
bandits bands bandsaws bandying banes banged bangers banging bangles bangs banished banishes banjos
banked bankers banking banks banned banners banning banquets bans banshees bantered banters baobabs
baptisms baptized baptizes barbed barbells barbers barbing barbs barcoded barcodes bards bared barer
bares barest barfed barfing barfs bargains barged barges barging baring baristas barked barkeeps
barking barks barmaids barns barons barracks barraged barrages barred barreled barrels barriers
barring barrooms bars bartered barters basalts based bases bashed bashes bashing basics basing
basins basked baskets basking basks basses bassists bassoons basted bastes basting bastions batched
batches batching bathed bathers bathes bathing bathmats baths bathtubs batiks batons bats batted
battened battens battered batters battier battiest batting battled battles battling baubles bawled
bawling bawls bayed baying bayonets bayous bays bazaars beached beaches beaching beacons beadier
beadiest beading beads beagles beakers beaks beamed beaming beams beanbags beaned beanies beaning
beans bearded bearding beards bearers bearings bears beasts beaters beatings beatniks beats beaus
beauties beavers beckoned beckons becomes becoming bedbugs bedded bedding bedecked bedecks bedevils
bedpans bedposts bedrocks bedrolls bedrooms beds bedsides bedsores bedtimes beeches beefed beefier
beefiest beefing beefs beehives beelined beelines beeped beepers beeping beeps beers bees beetles
beets befalls befits befitted befouled befouls begets beggared beggars begged begging begins
begonias begs beguiled beguiles behaved behaves behaving beheaded beheads behinds beholds behooved
behooves beiges beings belabors belayed belaying belays belched belches belching belfries belied
beliefs belies believed believes bellboys belles bellhops bellied bellies bellowed bellows bells
bellying belonged belongs beloveds belted belting belts belying bemoaned bemoans bemused bemuses
bemusing benched benches benching benders bending bends benefits bequests berated berates berating
bereaved bereaves berets bergs berms berries berthed berthing berths besets besieged besieges
bespeaks bested besting bestirs bestowed bestows bests betas betided betides betiding betrayed
betrays betroths bets bettered betters betting bettors beveled beveling bevels bevies bewailed
bewails bezels biased biases biasing bibs bickered bickers bicycled bicycles bidders bidding bided
bides bidets biding bids biers bigger biggest bighorns bigots bigwigs biked bikers bikes biking
bikinis bilges bilked bilking bilks billed billets billings billions billowed billows bills binaries
binders bindings binds binged binges binging bingos binned binning bins biofuels biomes bionics
biopics biopsied biopsies bipeds biplanes birches birdies birding birds birthed birthing births
biscuits bisected bisects bishops bisques bistros biters bites biting bitmaps bits bitters blabbed
blabbers blabbing blabs blacked blackens blacker blackest blacking blacks bladders bladed blades
blading blahs blamed blames blaming blanched blanches blander blandest blanked blankets blanking
blanks blared blares blaring blasted blasters blasting blasts blathers blazed blazers blazes blazing
blazoned blazons bleached bleaches bleaker bleakest blearier bleated bleating bleats bleeding bleeds
bleeped bleeping bleeps blenched blenches blended blenders blending blends blessed blesses blessing
blighted blights blimps blinded blinders blinding blinds blinked blinkers blinking blinks blintzes
blipped blipping blips blisters blitzed blitzes blitzing bloated bloating bloats blobs blocked
blockers blocking blocks blocs blogged bloggers blogging blogs blokes blonder blondes blondest
blonds bloodied bloodier bloodies bloods bloomed blooming blooms bloopers blossoms blotched blotches
blots blotted blotters blotting blouses blowers blowguns blowing blowouts blows blowups blubbers
blued bluejays bluer blues bluest bluffed bluffing bluffs bluing blunders blunted blunter bluntest
blunting blunts blurbed blurbing blurbs blurred blurrier blurring blurs blurted blurting blurts
blushed blushes blushing blusters boarded boarders boarding boards boars boas boasted boasting
boasts boated boaters boating boats bobbed bobbing bobbins bobbled bobbles bobbling bobcats bobs
bobsleds bobtails boded bodes bodices bodies boding bogeyed bogeying bogeys bogged bogging boggled
boggles boggling bogs boiled boilers boiling boils bolded bolder boldest bolding bolds boleros
bollards bolsters bolted bolting bolts bombards bombed bombers bombings bombs bonanzas bonbons
bonded bonding bonds boned bones bonfires bongos bonier boniest boning bonked bonking bonks bonnets
bonsais bonuses booed boogied boogies boogying booing booked bookends bookies bookings booklets
books boomed boomers booming booms boons boors boos boosted boosters boosting boosts booted booths
booties booting bootlegs boots boozed boozes boozing bopped bopping bops bordered borders bored
bores boring boroughs borrowed borrows bosoms bossed bosses bossier bossiest bossing botched botches
botching bothered bothers bots bottled bottles bottling bottomed bottoms boughs boulders bounced
bouncers bounces bouncier bouncing bounded bounding bounds bounties bouquets bourbons bouts bovines
bowed bowels bowers bowing bowled bowlers bowlfuls bowlines bowling bowls bows boxcars boxed boxers
boxes boxfuls boxing boxwoods boycotts boyhoods boys bozos braced bracers braces bracing brackens
brackets bragged braggers bragging brags braided braiding braids brained brainier braining brains
braised braises braising braked brakes braking brambles branched branches branded brandies branding
brands brans bras brasher brashest brasses brassier brats brattier braved braver braves bravest
braving bravos brawled brawlers brawling brawls brawnier brayed braying brays brazened brazens
braziers breached breaches breaded breading breads breadths breakers breaking breaks breakups
breasted breasts breathed breathes breaths breeders breeding breeds breezed breezes breezier
breezing brewed brewers brewing brews briars bribed bribes bribing bricked bricking bricks brides
bridged bridges bridging bridled bridles bridling briefed briefer briefest briefing briefs bries
brigades brigands brighter brigs brimmed brimming brims brined brines bringing brings brining brinks
brioches brisker briskest briskets bristled bristles brittles broached broaches broadens broader
broadest brocaded brocades brogues broiled broilers broiling broils brokered brokers bromides
broncos bronzed bronzes bronzing brooches brooded brooding broods brooked brooking brooks brooms
brothers broths browned browner brownest brownies browning browns brows browsed browsers browses
browsing bruised bruisers bruises bruising brunched brunches brushed brushes brushing brutes bubbled
bubblers bubbles bubbling bucked bucketed buckets buckeyes bucking buckled buckles buckling bucks
budded buddied buddies budding buddying budged budges budgeted budgets budgies budging buds buffalos
buffed buffered buffers buffeted buffets buffing buffoons buffs bugaboos bugbears bugged buggies
bugging bugled buglers bugles bugling bugs builders building builds buildups bulbs bulged bulges
bulging bulked bulkier bulkiest bulking bulks bulldogs bulleted bullets bullied bullies bullocks
bullpens bulls bullying bulwarks bumbled bumbles bumbling bummed bummers bumming bumped bumpers
bumpier bumpiest bumping bumpkins bumps bums bunched bunches bunching bundled bundles bundling
bunged bungees bunging bungled bungles bungling bungs bunions bunked bunkered bunkers bunking bunks
bunnies buns bunted buntings bunts buoyed buoying buoys burbled burbles burbling burdened burdens
bureaus burgeons burgers burglars burgled burgles burgling burials buried buries burlier burliest
burned burners burnings burnouts burns burped burping burps burritos burros burrowed burrows burrs
burs bursars bursting bursts burying busboys buses bushed bushels bushes bushier bushiest bushing
busied busier busies busiest busked buskers busking busks bussed bussing busted busters busting
bustled bustles bustling busts busying butchers butlers butted buttered butters buttes butting
buttocks buttoned buttons butts buyers buying buyouts buys buzzards buzzed buzzers buzzes buzzing
byes bygones bylaws bylines bypassed bypasses bytes byways bywords cabals cabanas cabarets cabbages
cabbed cabbies cabbing cabinets cabins cabled cables cabling cabooses cabs cached caches cachets
caching cackled cackles cackling cactuses cadavers caddied caddies caddying cadences cadets cadres
cads caesuras cafes caftans caged cages caging caimans cairns cajoled cajoles cajoling caked cakes
caking calibers calicos calipers caliphs called callers callings calls callused calluses calmed
calmer calmest calming calms calories calved calving calypsos cambers camels cameos cameras camped
campers camps campuses cams canals canapes canards canaries canastas canceled cancels cancers
candids candied candies candles candying caned canes canines caning cankered cankers cannier
canniest canning cannolis cannons canoed canoeing canoes canons canopied canopies cans cantatas
canted canteens cantered canters canting cantons cantors cants canvases canyons capered capering
capers capes capfuls capitals capitols caplets capons capped capping caprices caps capsized capsizes
capstans capsules captains captions captives captors captured captures carafes caramels carats
caravans caravels carbides carbines carbons carded carding cards cared careened careens careered
careers carers cares caressed caresses carets cargoes caribous caring carjacks carloads carobs
caroled carolers caroling carols caroused carouses carpals carped carpeted carpets carping carpools
carports carps carrels carried carriers carries carrots carrying cars carted cartels carting cartons
cartoons carts carved carvers carves carvings cascaded cascades cased cases cashed cashes cashews
cashiers cashing casings casinos caskets casks cassavas cassocks casters castes castings castled
castles castling castoffs casts casuals catalogs catbirds catcalls catchers catches catchier
catching catered caterers catering caters cathodes catkins catnaps cats catsups catwalks caucused
caucuses caulked caulking caulks caused causes causing cautions caveats caved caverns caves caving
cavities cavorted cavorts cawed cawing caws cays ceased ceases ceasing cedars ceded cedes cedillas
ceding ceilings cellars cellists cellos cells cemented cements censers censored censors censured
censures censuses centaurs centered centers cents ceramics cereals cervixes chafed chafes chafing
chagrins chained chaining chains chaired chairing chairs chaises chalets chalices chalked chalking
chalks chambers champed champing champs chanced chancels chances chancing changed changers changes
changing channels chanted chanters chanting chants chapels chaps chapters charades chards charged
chargers charges charging chariots charmed charmers charming charms charred charring chars charted
charters charting charts chased chasers chases chasing chasms chastens chatbots chateaus chats
chatted chattels chatters chattier chatting cheapens cheaper cheapest cheated cheaters cheating
cheats checked checkers checking checks checkups cheddars cheekier cheeks cheeped cheeping cheeps
cheered cheerier cheering cheers cheesed cheeses cheesier cheesing cheetahs chefs chemises chemists
cheroots cherries cherubs chests chewed chewers chewier chewiest chewing chews chickens chicks
chided chides chiding chiefs chiffons chiggers chilis chilled chillers chillier chilling chills
chimed chimeras chimes chiming chimneys chimps chinned chinning chinos chins chintzes chipped
chippers chipping chips chirped chirping chirps chirrups chiseled chisels chits chives choices
choirs choked chokes choking chomped chomping chomps choosers chooses choosier choosing chopped
choppers choppier chopping chops chorales chords chores chorizos chortled chortles chorused choruses
chowders chowed chowing chows chromed chromes chroming chubbier chucked chucking chuckled chuckles
chucks chugged chugging chugs chummed chummier chumming chumps chums chunked chunkier chunking
chunks churches churned churning churns chutes chutneys cicadas ciders cigars cinched cinches
cinching cinders cinemas ciphered ciphers circled circles circlets circling circuits circuses
cisterns citadels cited cites cities citing citizens citrons citruses civets clacked clacking clacks
claimed claiming claims clambers clammed clammier clamming clamored clamors clamped clamping clamps
clams clanged clanging clangs clanked clanking clanks clans clapped clappers clapping claps clarets
clarions clashed clashes clashing clasped clasping clasps classed classes classics classier classing
clatters clauses clawed clawing claws clays cleaned cleaners cleanest cleaning cleans cleansed
cleanses cleanups cleared clearer clearest clearing clears cleats cleaved cleavers cleaves cleaving
clefs clefts clenched clenches clerics clerked clerking clerks cleverer cliches clicked clickers
clicking clicks clients cliffs climates climaxed climaxes climbed climbers climbing climbs climes
clinched clinches clinging clings clinics clinked clinkers clinking clinks clipped clippers clipping
clips cliques cloaked cloaking cloaks clobbers cloches clocked clocking clocks clods clogged
clogging clogs clomped clomping clomps cloned clones cloning clopped clopping clops closed closers
closes closest closeted closets closeups closings closures clothed clothes clothing cloths clots
clotted clotting clouded cloudier clouding clouds clouted clouting clouts clovers cloves clowned
clowning clowns cloyed cloying cloys clubbed clubbing clubs clucked clucking clucks clued clues
cluing clumped clumping clumps clumsier clunked clunkier clunking clunks clusters clutched clutches
clutters coached coaches coaching coals coarsens coarser coarsest coasted coasters coasting coasts
coated coatings coats coaxed coaxes coaxing cobbled cobblers cobbles cobbling cobras cobs cobwebs
coccyxes cockier cockiest cockles cockpits cocoas coconuts cocooned cocoons codas coddled coddles
coddling coded coders codes codexes codgers codicils codified codifies coding cods coeds coerced
coerces coercing coexists coffees coffers coffins cognacs cognates cogs cohered coheres cohering
cohorts coifs coiled coiling coils coinages coined coining coins cokes colas colder coldest colds
collaged collages collards collared collars collated collates collects colleges collided collides
collies colluded colludes colognes colonels colonies colons colored coloring colors colts columned
columns comas combated combats combed combined combines combing combos combs comedies comers comes
comets comfier comfiest comforts comics comings commands commas commends comments commits commodes
commons communed communes commuted commutes compacts compared compares compels competed competes
compiled compiles complied complies comports composed composes composts compotes computed computes
comrades conceals conceded concedes conceits concepts concerns concerts conches concocts concurs
condemns condoned condones condors condos conducts conduits cones confers confided confides confined
confines confirms conforms confused confuses congas congeals congests conifers conjoins conjured
conjures conked conkers conking conks connects conned conning connived connives connoted connotes
conquers cons consents consigns consists consoled consoles consorts consuls consults consumed
consumes contacts contains contends contents contests contexts contorts contours controls convened
convenes convents converts conveyed conveys convicts convoys cooed cooing cooked cookers cookies
cooking cookouts cooks coolants cooled coolers coolest cooling cools cooped cooping coops coos coots
copays coped copes copied copiers copies copilots coping copped coppers copping cops copses copters
copycats copying copyists corals corded cordials cording cordoned cordons cords cored cores corgis
coring corked corking corks corncobs corneas cornered corners cornets cornices cornier corniest
cornrows corns corollas coronas coroners coronets corpses corpuses corrals corrects corroded
corrodes corrupts corsages corsairs corseted corsets cortexes cosigned cosigns cosines cosseted
cossets costing costlier costs costumed costumes coteries cots cottages cottoned cottons couched
couches couching cougars coughed coughing coughs coulombs councils counsels counted counters
counties counting counts coupes coupled couples couplets coupling coupons coups couriers coursed
courses coursing courted courting courts cousins covens covered covering covers coverts coves
coveted coveting covets coveys cowards cowbells cowboys cowed cowered cowering cowers cowgirls
cowhands cowhides cowing cowlicks cowls cowpokes cows cowsheds cowslips coyer coyest coyotes cozied
cozier cozies coziest cozying crabbed crabbier crabbing crabs cracked crackers cracking crackled
crackles cracks cradled cradles cradling crafted craftier crafting crafts craggier crags crammed
cramming cramped cramping crampons cramps crams craned cranes craning craniums cranked crankier
cranking cranks crannies crashed crashers crashes crashing crated cratered craters crates crating
cravats craved craves cravings crawled crawlers crawling crawls craws crayoned crayons crazed crazes
crazier crazies craziest crazing creaked creakier creaking creaks creamed creamers creamier creaming
creams creased creases creasing created creates creating creators creches credited credits credos
creeds creeks creels creeped creepers creepier creeping creeps cremated cremates crepes crested
cresting crests crevices crewed crewing crews cribbed cribbing cribs cricked crickets cricking
cricks criers cries crimes crimped crimping crimps crimsons cringed cringes cringing crinkled
crinkles crisped crisper crispest crispier crisping crisps critics critters croaked croaking croaks
crochets crocks crocuses crones cronies crooking crooks crooned crooners crooning croons cropped
cropping crops crossed crosser crosses crossest crossing crotches crouched crouches croutons
crowbars crowded crowding crowds crowed crowing crowned crowning crowns crows cruder crudest crueler
cruelest cruets cruised cruisers cruises cruising crullers crumbled crumbles crumbs crummier
crumpets crumpled crumples crunched crunches crusaded crusades crushed crushers crushes crushing
crusted crustier crusting crusts crutches cruxes crying crypts crystals cubbies cubed cubes cubicles
cubing cubists cubits cubs cuckoos cuddled cuddles cuddlier cuddling cudgeled cudgels cuds cued cues
cuffed cuffing cuffs cuing cuisines culled culling culls culprits cults cultured cultures culverts
cupcakes cupfuls cupolas cupped cupping cups curated curates curating curators curbed curbing curbs
curdled curdles curdling curds cured cures curfews curing curios curled curlers curlews curlier
curliest curling curls currants currents curried curries currying curs cursed curses cursing cursors
curtails curtains curtsied curtsies curved curves curvier curviest curving cushier cushiest cushions
cuspids cusps cussed cusses cussing custards customs cutaways cutbacks cuter cutest cuticles cuties
cutlets cutoffs cutouts cuts cutters cuttings cyborgs cycled cycles cycling cyclists cyclones
cygnets cymbals cynics cysts czars dabbed dabbing dabbled dabblers dabbles dabbling dabs daddies
dads daemons dafter daftest daggers dahlias dailies daintier dainties dairies daises daisies dales
dallied dallies dallying damaged damages damaging damasks dames dammed damming damped dampened
dampens dampers dampest damping damps dams damsels damsons danced dancers dances dancing dandies
dandled dandles dandling dangers dangled dangles dangling danker dankest dappled dapples dappling
dared dares daring darkened darkens darker darkest darks darlings darned darning darns darted
darting darts dashed dashers dashes dashikis dashing datasets dated dates dating daubed daubing
daubs daunted daunting daunts dawdled dawdles dawdling dawned dawning dawns daybeds daycares
dayrooms days dazed dazes dazing dazzled dazzles dazzling deacons deadened deadens deadlier deadpans
deafened deafens deafer deafest dealers dealings deals deans dearer dearest dearies dears deaths
debacles debarked debarks debarred debars debased debases debasing debated debaters debates debating
debited debiting debits debriefs debtors debts debugged debugs debunked debunks debuted debuting
debuts decades decafs decagons decals decamped decamps decanted decants decayed decaying decays
deceased deceases deceits deceived deceives decibels decided decides deciding decimals decked
decking decks declaims declared declares declined declines decoded decoders decodes decoding decors
decoyed decoying decoys decreed decrees decried decries decrying decrypts deduced deduces deducing
deducted deducts deeded deeding deeds deejayed deejays deemed deeming deems deepened deepens deeper
deepest deeps defaced defaces defacing defamed defames defaming defaults defeated defeats defected
defects defended defends defenses deferred defers deficits defied defies defiled defiles defiling
defined defines defining deflated deflates deflects defogged defogs deformed deforms defrauds
defrayed defrays defrosts defter deftest defused defuses defusing defying degraded degrades degrees
deiced deices deicing deified deifies deifying deigned deigning deigns deists deities dejected
dejects delayed delaying delays deleted deletes deleting delights delimits delis delivers dells
deloused delouses deltas deluded deludes deluding deluged deluges deluging delved delves delving
demanded demands demeaned demeans demerits demigods demises demoed demoing demons demos demoted
demotes demoting demurred demurs denials denied denies denims denizens denoted denotes denoting dens
denser densest dented denting dentists dents dentures denuded denudes denuding denying departed
departs depended depends depicted depicts depleted depletes deployed deploys deported deports
deposed deposes deposing deposits depots depraved depraves deprived deprives depths deputies
derailed derails deranged deranges derbies derided derides deriding derived derives deriving
derricks descends descents deserted deserts deserved deserves designed designs desired desires
desiring desisted desists desks desktops despairs despised despises despoils despots desserts
destined destines destroys detached detaches detailed details detained detains detected detects
deterred deters detested detests detoured detours detoxed detoxes detoxing detracts deuces devalued
devalues develops deviants deviated deviates devices deviled deviling devils devised devises
devising devolved devolves devoted devotees devotes devoting devoured devours dewdrops dewier
dewiest dewlaps diadems diagrams dialects dialed dialing dialogs dials diamonds diapered diapers
diaries diarists diatoms diced dices dicing dickered dickers dictated dictates dictums died diehards
dies diesels dieted dieters dieting diets differed differs diffused diffuses digested digests
diggers diggings digits digs dilated dilates dilating dilemmas diluted dilutes diluting dimes dimmed
dimmers dimmest dimming dimpled dimples dimpling dims dimwits dinars dined diners dines dinettes
dingbats dinged dinghies dingier dingiest dinging dingos dings dining dinkier dinkiest dinned
dinners dinning dins dioceses diodes dioramas dioxides diplomas dipped dippers dipping dips directed
directs direr direst dirges dirtied dirtier dirties dirtiest dirtying disabled disables disarmed
disarms disavows disbands disbars discards discerns discords discos discs discuses disdains diseases
disgusts dished dishes dishing dishpans dishrags disjoins disks disliked dislikes dismayed dismays
disobeys disowned disowns dispels displays disposed disposes disputed disputes disrobed disrobes
disrupts dissects dissents distends distills distorts disturbs disused disuses disusing ditched
ditches ditching dithered dithers ditties dittos divans divas dived diverged diverges divers
diverted diverts dives divested divests divided dividers divides dividing divined divines diving
divining divisors divorced divorces divots divulged divulges divvied divvies divvying dizzied
dizzier dizzies dizziest dizzying docents docked docketed dockets docking docks doctored doctors
dodged dodgers dodges dodgier dodgiest dodging dodos doers doffed doffing doffs dogged doggies
dogging doglegs dogmas dogs dogsleds dogwoods doilies doings dojos doled doles doling dollars dolled
dollies dolling dolloped dollops dolls dolphins dolts domains domed domes doming dominoes donated
donates donating dongles donkeys donned donning donors dons donuts doodads doodled doodlers doodles
doodling doomed dooming dooms doormats doors doorways doped dopes doping dories dorkier dorkiest
dorks dormers dorms dos dosages dosed doses dosing dossiers doted dotes doting dots dotted dotting
doubled doubles doublets doubling doubted doubters doubting doubts doughs doused douses dousing
doves dowagers dowdier dowdiest dowels downed downers downing downs dowries dowsed dowses dowsing
dozed dozens dozes dozing drabber drabbest drabs drachmas drafted draftees drafters draftier
drafting drafts dragged dragging dragnets dragons dragoons drags drained draining drains drakes
dramas drams draped drapes draping drawers drawings drawled drawling drawls draws drays dreaded
dreading dreads dreamed dreamers dreamier dreaming dreams drearier dredged dredgers dredges dredging
dregs drenched drenches dressed dressers dresses dressier dressing dribbled dribbles driers dries
driest drifted drifters drifting drifts drilled drillers drilling drills drinkers drinking drinks
dripped dripping drips driveled drivels drivers drives driving drizzled drizzles droned drones
droning drooled drooling drools drooped droopier drooping droops droplets dropouts dropped droppers
dropping drops droughts drovers droves drowned drowning drowns drowsed drowses drowsier drowsing
drubbed drubbing drubs drudged drudges drudging drugged drugging drugs druids drummed drummers
drumming drums drunks dryads dryers drying drywalls duals dubbed dubbing dubs duchies ducked duckies
ducking ducks ducted ducting ducts dudes duds dueled dueling duelists duels dues duets duffels
duffers dugongs dugouts dukedoms dukes dullards dulled duller dullest dulling dulls dumbed dumber
dumbest dumbing dumbs dummies dumped dumpers dumpier dumpiest dumping dumps dunces dunes dungeons
dunked dunkers dunking dunks duos duped dupes duping duplexes durables dustbins dusted dusters
dustier dustiest dustings dustpans dusts duties duvets dwarfed dwarfing dwarfs dwelled dwellers
dwelling dwells dwindled dwindles dyed dyeing dyers dyes dying dynamics dynamos eagles eaglets
earaches earbuds eardrums earfuls earlier earliest earlobes earls earmarks earmuffs earned earners
earnings earns earplugs earrings ears earthed earthier earthing earths earwigs eased easels eases
easier easiest easing eateries eaters eating eats eaves ebbed ebbing ebbs ebooks echoed echoes
echoing eclairs eclipsed eclipses eddied eddies eddying edged edgers edges edgier edgiest edgings
edibles edicts edifices edified edifies edifying edited editing editions editors edits educated
educates eels eerier eeriest effaced effaces effacing effected effects effigies efforts eggcups
egged eggheads egging eggnogs eggs egoists egos egotists egresses egrets eiders eighths eighties
eights ejected ejecting ejects eked ekes eking elapsed elapses elapsing elastics elated elates
elating elations elbowed elbowing elbows elders elected electing electors elects elegies elements
elevated elevates elevens elicited elicits elided elides eliding elites elitists elixirs elks
ellipses elms eloped elopes eloping eluded eludes eluding emailed emailing emails emanated emanates
embalmed embalms embarked embarks embedded embeds embers emblems embodied embodies embossed embosses
embraced embraces embroils embryos emceed emceeing emcees emended emending emends emeralds emerged
emerges emerging emigres emirates emirs emits emitted emitters emitting emojis emoted emotes emoting
emotions emperors empires employed employs empowers emptied empties emptying emulated emulates emus
enabled enablers enables enabling enacted enacting enacts enameled enamels enamored enamors encamped
encamps encased encases encasing enchants enclaves enclosed encloses encoded encoders encodes
encoding encored encores encoring encrusts encrypts endeared endears ended endgames endings endives
endnotes endorsed endorses endowed endowing endows ends endured endures enduring enemas enemies
energies enfolded enfolds enforced enforces engaged engages engaging engines engorged engorges
engraved engraves engulfed engulfs enhanced enhances enigmas enjoined enjoins enjoyed enjoying
enjoys enlarged enlarges enlisted enlists enlivens enmeshed enmeshes enmities ennobled ennobles
enraged enrages enraging enriched enriches enrolled enrolls ensigns enslaved enslaves ensnared
ensnares ensued ensues ensuing ensured ensures ensuring entailed entails ententes entered entering
enters enthused enthuses enticed entices enticing entities entitled entitles entombed entombs
entrants entraps entreats entrees entries entrusts entwined entwines envelops envied envies envoys
envying enzymes eons epaulets epees epics epicures epigrams episodes epistles epitaphs epithets
epitomes epochs epoxied epoxies epoxying equaled equaling equals equated equates equating equators
equines equipped equips equities eras erased erasers erases erasing erasures erected erecting erects
ermines eroded erodes eroding erosions errands erred erring errors errs erupted erupting erupts
escaped escapees escapes escaping eschewed eschews escorted escorts escrows espied espies espoused
espouses espying essayed essaying essays essences estates esteemed esteems esters etched etchers
etches etchings ethers ethics etudes eulogies euros evacuees evaded evaders evades evading evasions
evened evenings evens events eves evicted evicting evicts evils evinced evinces evincing evoked
evokes evoking evolved evolves evolving ewers ewes exacted exacts exalted exalting exalts examined
examines examples exams exceeded exceeds excelled excels excepted excepts excerpts excesses excised
excises excising excited excites exciting exclaims excluded excludes excreted excretes excused
excuses excusing executed executes exempted exempts exerted exerting exerts exhaled exhales exhaling
exhausts exhibits exhorted exhorts exhumed exhumes exhuming exiled exiles exiling existed existing
exists exited exiting exits exoduses exotics expanded expands expanses expats expected expects
expelled expels expended expends expensed expenses experts expiated expiates expired expires
expiries expiring explains exploded explodes exploits explored explores exported exports expos
exposed exposes exposing expounds expunged expunges extended extends extents extolled extols
extorted extorts extracts extras extremes extruded extrudes exuded exudes exuding exulted exulting
exults eyeballs eyebrows eyed eyefuls eyeing eyelets eyelids eyes eyesores fables fabrics facades
faced faces faceted faceting facets facials facings factions factored factors facts faded fades
fading fads failed failings fails failures fainted fainter faintest fainting faints fairer fairest
fairies fairs fairways faiths fajitas faked fakers fakes faking falafels falcons falling fallouts
falls faltered falters families famines famished famishes fanatics fancied fancier fancies fanciest
fancying fandoms fanfares fangs fanned fanning fans fantails fanzines farces fared fares faring
farmed farmers farming farms farriers fascias fascists fashions fasted fastened fastens faster
fastest fasting fasts fates fatheads fathered fathers fathomed fathoms fatigued fatigues fats
fattened fattens fatter fattest fattier fattiest faucets faulted faultier faulting faults faunas
fauns favored favoring favors fawned fawning fawns faxed faxes faxing fazed fazes fazing feared
fearing fears feasted feasting feasts feathers feats featured features fedoras feds feebler feeblest
feeders feedings feeds feelers feelings feels fees feigned feigning feigns feinted feinting feints
feistier felines felled felling fellows fells felonies felons felted felting felts females femurs
fenced fencers fences fencing fended fenders fending fends fens ferments ferns ferreted ferrets
ferried ferries ferrules ferrying fessed fesses fessing festered festers festoons fests fetched
fetches fetching feted fetes feting fetishes fetlocks fettered fetters fetuses feuded feuding feuds
fevered fevering fevers fewest fezzes fiancees fiances fiascos fiats fibbed fibbers fibbing fibers
fibs fibulas fictions fiddled fiddlers fiddles fiddling fidgeted fidgets fiefdoms fiefs fielded
fielders fielding fields fiends fiercer fiercest fierier fieriest fiestas fifes fifteens fifths
fighters fighting fights figments figs figured figures figuring filberts filched filches filching
filed files fileted fileting filets filings filled fillers filleted fillets fillies fillings fills
filmed filming films filtered filters filthier finagled finagles finales finals financed finances
finches finders findings finds fined finer fines finessed finesses finest fingered fingers finials
fining finished finishes finks fins firearms firebugs fired firepits fires firings firmed firmer
firmest firming firms firs firsts fished fishers fishes fishier fishiest fishing fishnets fissions
fissured fissures fistfuls fists fits fitted fitters fittest fittings fives fixated fixates fixating
fixed fixers fixes fixings fixtures fizzed fizzes fizzier fizziest fizzing fizzled fizzles fizzling
fjords flabbier flagged flagging flagons flags flailed flailing flails flairs flaked flakes flakier
flakiest flaking flambes flamed flames flaming flanges flanked flankers flanking flanks flannels
flans flapped flappers flapping flaps flared flares flareups flaring flashed flashers flashes
flashier flashing flasks flatbeds flatcars flats flattens flatters flattest flaunted flaunts
flavored flavors flawed flawing flaws flayed flaying flays fleabags fleas flecked flecking flecks
fledged fledges fledging fleeced fleeces fleecing fleeing flees fleets fleshed fleshes fleshier
fleshing flexed flexes flexing flicked flickers flicking flicks fliers flies flights flimsier
flinched flinches flinging flings flints flipped flippers flipping flips flirted flirtier flirting
flirts flits flitted flitting floated floaters floating floats flocked flocking flocks floes flogged
flogging flogs flooded flooding floods floored flooring floors flopped floppier floppies flopping
flops florals floras florets florins florists flossed flosses flossing flounced flounces floured
flouring flours flouted flouting flouts flowed flowered flowers flowing flows flubbed flubbing flubs
flues fluffed fluffier fluffing fluffs fluids flukes flumes flunked flunkies flunking flunks
flurries flushed flushes flushing flusters flutes fluting flutists flutters fluxes flyers flying
flyovers flyways foaled foaling foals foamed foamier foamiest foaming foams fobbed fobbing fobs
focused focuses focusing foes fogged foggier foggiest fogging foghorns fogies fogs foibles foiled
foiling foils foisted foisting foists folded folders folding foldouts folds folios folks follies
followed follows fomented foments fondants fonder fondest fondled fondles fondling fondues fonts
foodies foods fooled fooling fools footed footers footings foots fops foraged foragers forages
foraging forayed foraying forays forbears forbids forced forces forcing forded fording fords
forearms foregoes forelegs forepaws foresees forested forests forfeits forged forgers forges forgets
forgings forgives forgoes forgoing forked forkfuls forking forks formals formats formed forming
forms formulas forsakes fortes forties forts fortunes forums forwards fossils fostered fosters
fouled fouler foulest fouling fouls founded founders founding founds founts fours fourths fowls
foxed foxes foxholes foxier foxiest foxing foxtails foxtrots foyers fracases fracked fracking fracks
fractals frailer frailest framed framers frames framing francs franked franker frankest franking
franks frappes frauds frayed fraying frays frazzled frazzles freaked freakier freaking freaks
freckled freckles freebies freed freedoms freeing freer frees freesias freest freeways freezers
freezes freezing freights frenzies frescos freshens fresher freshest frets fretted fretting friaries
friars fridges fried friended friends fries friezes frigates frights frillier frills fringed fringes
fringing frisked friskier frisking frisks fritters frizzed frizzes frizzier frizzing frizzled
frizzles frocks frogs frolics fronds fronted fronting fronts frosted frostier frosting frosts
frothed frothier frothing froths frowned frowning frowns fruited fruitier fruiting fruits frumpier
frumps fryers frying fuchsias fuddled fuddles fuddling fudged fudges fudging fueled fueling fuels
fugues fulcrums fulfills fuller fullest fumbled fumbles fumbling fumed fumes fuming funded funding
funds funerals funguses funkier funkiest funks funneled funnels funnier funnies funniest furies
furled furling furlongs furls furnaces furors furriers furriest furrowed furrows furs furthers fused
fuses fusing fusions fussed fusses fussier fussiest fussing futons futures fuzzed fuzzes fuzzier
fuzzies fuzziest fuzzing gabbed gabbing gabbled gabbles gabbling gables gabs gadded gadding gadflies
gadgets gads gaffes gaffs gagged gagging gaggles gags gaieties gained gaining gains gainsays gaiters
gaits galas galaxies gales galled galleons galleys galling gallons galloped gallops galls galoshes
gals gambits gambled gamblers gambles gambling gamboled gambols gamed gamers games gametes gaming
gammas gamuts ganders ganged ganging gangs gangways gannets gantries gaped gapes gaping gapped
gapping gaps garaged garages garaging garbed garbing garbled garbles garbling garbs gardened gardens
gargled gargles gargling garlands garments garnered garners garnets garrets garters gases gashed
gashes gashing gaskets gasped gasping gasps gassed gassier gassiest gassing gateaus gated gates
gateways gathered gathers gating gauchos gaudier gaudiest gauged gauges gauging gauzes gaveled
gaveling gavels gawked gawkers gawkier gawkiest gawking gawks gayer gayest gazebos gazed gazelles
gazers gazes gazettes gazing geared gearing gears geckos geeked geekier geekiest geeking geeks
geezers geishas gelatins gelatos geldings gelled gelling gels gems gendered genders generals
generics genes genies geniuses genomes genres gentians gentiles gentled gentler gentles gentlest
gentling gents geodes gerbils germs gerunds gestated gestates gestured gestures getaways gets
getting getups gewgaws geysers gherkins ghettos ghosted ghosting ghosts ghouls giants gibbered
gibbers gibbons gibed gibes gibing giblets giddier giddiest gifting gifts gigabits gigged gigging
giggled gigglers giggles giggling gigs gilded gilding gilds gills gimlets gimmes gimmicks gingers
ginkgos ginned ginning gins giraffes girded girders girding girdled girdles girdling girds girls
girths givens givers gives giving gizmos gizzards glaciers gladdens gladder gladdest glades glanced
glances glancing glands glared glares glaring glassed glasses glassier glassing glazed glazes
glaziers glazing gleamed gleaming gleams gleaned gleaners gleaning gleans glens glided gliders
glides gliding glimmers glimpsed glimpses glinted glinting glints glistens glitched glitches
glitters glitzier gloated gloating gloats globes globs globules gloomier gloried glories glorying
glossed glosses glossier glossies glossing gloved gloves gloving glowed glowered glowers glowing
glows glued glues glugged glugging glugs gluing glummer glummest gluts glutted glutting gluttons
glyphs gnarled gnarlier gnarling gnarls gnashed gnashes gnashing gnats gnawed gnawing gnaws gnomes
gnus goaded goading goads goalies goals goatees goats gobbled gobblers gobbles gobbling goblets
goblins gobs gods godsends godsons gofers goggled goggling goings goiters golds golfed golfers
golfing golfs gondolas goners gongs goodbyes goodies goofed goofier goofiest goofing goofs goons
goosed gooses goosing gophers gored gores gorged gorges gorging gorier goriest gorillas goring
goslings gospels gossiped gossips gouged gouges gouging gourds gourmets governed governs gowns
grabbed grabbers grabbing grabs graced graces gracing grackles graded graders grades grading grafted
grafters grafting grafts grails grainier grains grammars grams grandads grander grandest grandmas
grandpas grands granges granites grannies granolas granted grantees granting grants granules grapes
graphed graphics graphing graphs grappled grapples grasped grasping grasps grasses grassier grated
graters grates gratings graveled gravels graver graves gravest gravies grayed grayer grayest graying
grays grazed grazers grazes grazing greased greases greasier greasing greater greatest greats grebes
greedier greened greener greenest greening greens greeted greeters greeting greets gremlins grenades
greyed greying greys griddled griddles grids griefs grieved grieves grieving griffins grilled
grillers grilles grilling grills grimaced grimaces grimier grimiest grimmer grimmest grinders
grinding grinds grinned grinning grins griped gripes griping gripped gripping grips grislier grits
gritted grittier gritting grizzled grizzles groaned groaning groans grocers groggier groins grommets
groomed grooming grooms grooved grooves groovier grooving groped gropes groping grossed grosser
grosses grossest grossing grottos grouched grouches grounded grounds grouped groupers groupies
grouping groups groused grouses grousing grouted grouting grouts groveled grovels groves growers
growing growled growling growls grownups grows growths grubbed grubbier grubbing grubs grudged
grudges grudging gruffer gruffest grumbled grumbles grumpier grumps grungier grunted grunting grunts
guarded guarding guards guavas guessed guessers guesses guessing guested guesting guests guffawed
guffaws guided guides guiding guilders guilds guiltier guineas guises guitars gulches gulfs gullets
gullies gulls gulped gulping gulps gumballs gumbos gumdrops gummed gummies gumming gums gumshoes
gunboats gunned gunners gunning guns gunshots gunwales guppies gurgled gurgles gurgling gurneys
gurus gushed gushers gushes gushing gussets gusted gustier gustiest gusting gusts guts gutsier
gutsiest gutted guttered gutters gutting guys guzzled guzzlers guzzles guzzling gymnasts gyms
gyrated gyrates gyrating gyros habitats habits habitues hacked hackers hacking hackles hacks
hacksaws haddocks haggises haggled hagglers haggles haggling hags haikus hailed hailing hails
haircuts hairdos hairier hairiest hairnets hairpins hairs halberds halibuts hallowed hallows halls
hallways haloed halogens haloing halos halted halters halting halts halved halving hamlets hammed
hammered hammers hamming hammocks hampered hampers hams hamsters handbags handed handfuls handguns
handier handiest handing handled handlers handles handling handoffs handouts hands handsaws handsets
hangars hanged hangers hangings hangouts hangs hangups hankered hankers hankies hanks happened
happens happier happiest harassed harasses harbored harbors hardened hardens harder hardest hardhats
hardier hardiest hardtops harems hares harked harkened harkens harking harks harmed harming harms
harped harpies harping harpists harpoons harps harried harriers harries harrowed harrows harrying
harsher harshest harts harvests hashed hashes hashing hashtags hasps hassled hassles hassling
hassocks hastened hastens hastier hastiest hatbands hatboxes hatched hatches hatchets hatching hated
haters hates hating hatpins hatracks hatreds hats hatters hauled haulers hauling hauls haunches
haunted haunting haunts havens having hawked hawkers hawking hawks hawsers haylofts haymows hayrides
hayseeds hazarded hazards hazed hazels hazes hazier haziest hazing headed headers headings heads
headsets healed healers healings heals heaped heaping heaps hearers hearings hearkens hears hearses
heartens hearths heartier hearts heated heaters heathens heathers heaths heating heats heaved
heavens heaves heavier heavies heaviest heaving heckled hecklers heckles heckling hectares hedged
hedges hedging heeded heeding heeds heehaws heeled heeling heels hefted heftier heftiest hefting
hefts heifers heights heirs heists helipads helixes hellions hellos hells helmed helmets helming
helms helped helpers helpings helps hemlines hemlocks hemmed hemming hems hencoops hennaed hennaing
hennas henpecks hens heralded heralds herbals herbs herded herders herding herds heresies heretics
hermits hernias heroics heroines herons herrings hewed hewing hews hexagons hexed hexes hexing
heydays hiatuses hibachis hiccuped hiccups hickeys hideouts hiders hides hiding higher highest highs
highways hijabs hijacked hijacks hiked hikers hikes hiking hillier hilliest hillocks hills hilltops
hilts hindered hinders hinds hinged hinges hinging hinted hinting hints hipbones hippies hippos hips
hipsters hired hires hirings hissed hisses hissing hitched hitches hitching hits hitters hitting
hived hives hiving hoagies hoarded hoarders hoarding hoards hoarser hoarsest hoaxed hoaxes hoaxing
hobbies hobbled hobbles hobbling hobnails hobnobs hobos hobs hocked hocking hocks hoed hoedowns
hoeing hoes hogged hogging hogs hoisted hoisting hoists holders holdings holdouts holds holdups
holed holes holidays holier holiest holing hollered hollers hollies hollowed hollows holsters
homages homed homelier homered homering homers homes homilies homing hominids homonyms honchos honed
hones honeys honing honked honking honks honored honorees honoring honors hooded hoodies hooding
hoodlums hoods hoofed hoofing hoofs hookahs hooked hooking hooks hookups hooped hooping hoops
hoorays hooted hooting hoots hoped hopes hoping hopped hoppers hopping hops hordes horizons hormones
horned hornets horning horns horrors horsed horses horsing hosed hoses hosing hospices hostages
hosted hostels hostiles hosting hosts hotbeds hotcakes hotdogs hotels hotheads hotlines hotpots
hotshots hotspots hotter hottest hounded hounding hounds hours housed houses housings hovels hovered
hovering hovers howled howlers howling howls hows hubbies hubbubs hubcaps hubs huddled huddles
huddling hues huffed huffier huffiest huffing huffs huger hugest hugged hugging hugs hulas hulks
hulled hulling hulls humans humbled humbler humbles humblest humbling humbugs humidors hummed
humming hummocks humored humoring humors humping humps hums hunched hunches hunching hundreds
hungered hungers hungrier hunkered hunkers hunks hunted hunters hunting hunts hurdled hurdlers
hurdles hurdling hurled hurlers hurling hurls hurrahs hurrays hurried hurries hurrying hurting
hurtled hurtles hurtling hurts husbands hushed hushes hushing husked huskier huskies huskiest
husking husks hustled hustlers hustles hustling hutches huts huzzahs hybrids hydrants hydras
hydrated hydrates hyenas hymnals hymns hyped hypes hyphens hyping iambs ibexes ibises icebergs
iceboats iceboxes icecaps iced icepacks ices icicles icier iciest icings icons ideals ideas idiocies
idioms idiots idled idlers idles idlest idling idolized idolizes idols idylls ifs igloos ignited
igniters ignites igniting ignored ignores ignoring iguanas ills imaged images imagined imagines
imams imbibed imbibes imbibing imbued imbues imbuing imitated imitates immersed immerses impacted
impacts impaired impairs impalas impaled impales impaling imparted imparts impasses impeded impedes
impeding impelled impels imperils impinged impinges implants implied implies imploded implodes
implored implores implying imported imports imposed imposes imposing impounds imprints improved
improves imps impugned impugns impulses imputed imputes imputing inboxes incensed incenses inched
inches inching incised incises incising incisors incited incites inciting inclined inclines included
includes incomes incurred incurs indented indents indexed indexes indexing indicted indicts induced
induces inducing inducted inducts indulged indulges infamies infants infected infects infernos
inferred infers infested infests infidels infields inflamed inflames inflated inflates inflects
inflicts inflows influxes informed informs infused infuses infusing ingenues ingested ingests ingots
ingrains ingrates inhabits inhaled inhalers inhales inhaling inherits inhibits initials injected
injects injured injures injuries injuring inkblots inked inking inkjets inklings inkpots inks
inkwells inlaying inlays inlets inmates innings inns inputs inquests inquired inquires inroads ins
inseams insects inserted inserts insets insiders insides insights insisted insists insoles inspects
inspired inspires installs instants insteps instills insulted insults insured insurers insures
insuring intakes integers intended intends intents interims interned interns interred inters intoned
intones intoning intros intruded intrudes intuited intuits inured inures inuring invaded invaders
invades invading invalids invented invents inverses inverted inverts invested invests invited
invitees invites inviting invoiced invoices invoked invokes invoking involved involves iodides
iodized iodizes iodizing ionized ionizers ionizes ionizing ions iotas irises irked irking irks
ironed ironies irons islands isles islets isobars isolated isolates isotopes issued issuers issues
issuing itched itches itchier itchiest itching itemized itemizes items iterated iterates ivies
ivories jabbed jabbered jabbers jabbing jabs jackals jackdaws jacked jacketed jackets jacking
jackpots jacks jades jaguars jailed jailers jailing jails jalopies jambs jammed jammers jamming jams
jangled jangles jangling janitors jarfuls jargons jarred jarring jars jasmines jaunts javelins
jawbones jawed jawing jawlines jaws jaybirds jays jaywalks jazzed jazzes jazzier jazziest jazzing
jeeps jeered jeering jeers jelled jellied jellies jelling jells jellying jerked jerkier jerkiest
jerking jerkins jerks jerseys jested jesters jesting jests jetpacks jets jetted jetties jetting
jewelers jewels jibbed jibbing jibed jibes jibing jibs jiffies jigged jiggers jigging jiggled
jiggles jiggling jigs jigsaws jilted jilting jilts jingled jingles jingling jinxed jinxes jinxing
jittered jitters jived jives jiving jobs jockeyed jockeys jocks jogged joggers jogging joggled
joggles joggling jogs joined joiners joining joins jointed jointing joints joists joked jokers jokes
joking jollied jollier jollies jolliest jollying jolted jolting jolts jonquils jostled jostles
jostling jots jotted jotters jottings joules jounced jounces jouncing journals journeys jousted
jousting jousts jowls joyrides joys jubilees judged judges judging jugfuls juggled jugglers juggles
juggling jugs jugulars juiced juicers juices juicier juiciest juicing jujubes juleps jumbled jumbles
jumbling jumbos jumped jumpers jumpier jumpiest jumping jumps jungles juniors junipers junked
junkets junkies junking junks juntas juries jurists jurors justices juts jutted jutting kabobs
kaftans karats kayaked kayakers kayaking kayaks kazoos kebabs keeled keeling keels keened keener
keenest keening keens keepers keeping keeps kegs kenneled kennels kernels kestrels ketches ketchups
kettles keycards keyed keyholes keying keynoted keynotes keypads keyrings keys keywords khakis
kibbles kicked kickers kicking kickoffs kicks kidded kiddies kidding kiddos kidnaps kidneys kids
killed killers killings killjoys kills kilns kilos kilts kimonos kinder kindest kindled kindles
kindlier kinds kinetics kingdoms kingpins kings kinked kinking kinks kinships kiosks kippers kissed
kissers kisses kissing kitchens kited kites kiting kits kitted kittens kitties kitting kiwis klaxons
klutzes knacks knaves kneaded kneading kneads kneecaps kneed kneeing kneeled kneeling kneels
kneepads knees knelled knelling knells knifed knifes knifing knighted knights knits knitted knitters
knitting knobs knocked knockers knocking knocks knolls knots knotted knottier knotting knowing knows
knuckled knuckles koalas kooks kowtowed kowtows kumquats labeled labeling labels labored laborers
laboring labors labs laced laces lacier laciest lacings lacked lackeys lacking lacks lacquers
lactated lactates ladders ladies ladled ladles ladling lads ladybugs lagers laggards lagged lagging
lagoons lags lairds lairs lakes lambasts lambing lambs lamed lamented laments lamer lames lamest
laming lampoons lampreys lamps lanced lancers lances lancets lancing landed landings lands lanes
lankier lankiest lanterns lanyards lapdogs lapels lapped lapping laps lapsed lapses lapsing laptops
lapwings larches larded larders larding lards larger largest lariats larked larking larks larynxes
lasagnas lasered lasering lasers lashed lashes lashings lasses lassoed lassoing lassos lasted lasts
latched latches latching laterals latest lathered lathers lathes laths latrines lattes latticed
lattices lauded lauding lauds laughed laughing laughs launched launches launders laurels lavas
lavished lavishes lawns laws lawsuits lawyered lawyers layaways layered layering layers layettes
laying layoffs layouts layovers lays lazed lazes lazier laziest lazing leached leaches leaching
leaded leaders leading leads leafed leafier leafiest leafing leaflets leafs leagues leakages leaked
leakier leakiest leaking leaks leaned leaner leanest leanings leans leaped leaping leaps learned
learners learning learns leas leased leases leashed leashes leashing leasing leathers leavened
leavens leavers leavings lecterns lectured lectures ledgers ledges leeched leeches leeching leeks
leered leerier leeriest leering leers lees lefties leftists lefts legacies legends leggier leggiest
leggings legions legs legumes leis lemmings lemons lemurs lenders lending lends lengths lenses
lentils leopards leotards lepers lesbians lesions lessees lessened lessens lessons letdowns lets
lettered letters letting lettuces letups levees leveled levelers leveling levels levered levering
levers levied levies levying lexicons liaised liaises liaising liaisons liars libeled libeling
libels liberals libidos licensed licenses lichens licked lickings licks lids lied lieges liens lies
lifers lifted lifters lifting liftoffs lifts lighted lightens lighters lightest lighting lights
liked likened likening likens likes likings lilacs lilies lilted lilting lilts limbered limbers
limbs limeades limes limiters limiting limits limos limped limpets limping limps lindens lineages
lined linens liners lines lineups lingered lingers lingos linings linkages linked linking links
linkups linnets lintels lionized lionizes lions lipids lips liqueurs liquids liquors liras lisped
lisping lisps listed listened listens listings lists litanies literals liters littered litters lived
livelier livened livening livens liveries livers lives livings lizards llamas loaded loaders loading
loads loafed loafers loafing loafs loams loaned loaners loaning loans loathed loathes loathing
lobbed lobbied lobbies lobbing lobbying lobes lobs lobsters locales locals located locates locating
locators lochs locked lockers lockets locking lockouts locks lockups locusts lodes lodged lodgers
lodges lodgings lofted loftier loftiest lofting lofts logbooks logged loggers logging logics logins
logjams logons logos logs loins loitered loiters lolled lolling lolls lonelier loners longbows
longed longer longest longings longs loofahs looked looking lookouts looks lookups loomed looming
looms loonier loonies looniest loons looped looping loops loosed loosened loosens looser looses
loosest loosing looted looters looting loots loped lopes loping lopped lopping lops lorded lording
lords lorries losers loses losing losses lotions lots lottos lotuses louder loudest lounged loungers
lounges lounging loused louses lousier lousiest lousing louts louvered louvers loved lovelier
lovelies lovers loves loving lowbrows lowed lowered lowering lowers lowest lowing lowlands lowlier
lowliest lowlifes lows lozenges luaus lubed lubes lubing lucked luckier luckiest lucking lucks luges
lugged lugging lugs lulled lulling lulls lumbered lumbers lumens lummoxes lumped lumpier lumpiest
lumping lumps lunacies lunatics lunched lunches lunching lunged lunges lungfuls lunging lungs
lupines lurched lurches lurching lured lures luring lurked lurkers lurking lurks lusher lushest
lusted lusters lustier lustiest lusting lusts lutes luxuries lyceums lychees lying lynxes lyres
lyrics macaques macaws maces machetes machined machines macros madames madams madcaps maddened
maddens madder maddest maestros mages maggots magmas magnates magnets magnums magpies maidens maids
mailbags mailed mailers mailings mails maimed maiming maims mains majored majoring majors makers
makes makeups makings maladies males maligned maligns mallards mallets mallows malls malted malting
malts mamas mambas mambos mammals mammas mammoths manacles managed managers manages managing
manatees mandalas mandated mandates manes mangas mangers mangier mangiest mangled mangles mangling
mangos manholes manhunts maniacs manias manikins manlier manliest manned mannered manners manning
manors mans mansions mantas mantels mantises mantles mantras manuals manures maples mapped mappers
mappings maps maracas marauded marauds marbled marbles marbling marched marchers marches marching
mares margins marimbas marinas mariners marines marked markers marketed markets markings marks
markups marlins marmots marooned maroons marquees marred married marries marring marrows marrying
mars marshals marshes marshier martens martinis martins marts martyred martyrs marveled marvels mas
mascaras mascots mashed mashers mashes mashing masked masking masks masons masques massaged massages
massed masses masseurs massing mastered masters mastiffs masts matadors matched matches matching
matchups mated mates maths matinees matings matrixes matrons mats matted mattered matters mattes
matting matured matures maturing matzos mauled maulings mauls mavens maws maxims maximums maybes
mayflies mayors maypoles mazes meadows meads meals meanders meaner meanest meanies meanings means
measlier measured measures meatier meatiest meats medaled medaling medals meddled meddlers meddles
meddling medians mediated mediates medicals medics mediums medleys meeker meekest meerkats meetings
meets meetups megatons melanges melded melding melds melees mellowed mellower mellows melodies
melons melted melting melts members mementos memes memoirs memories memos menaced menaces menacing
mended menders mending mends menials menorahs mentions mentored mentors menus meowed meowing meows
mercies merged mergers merges merging merinos merited meriting merits merlots mermaids merrier
merriest mesas meshed meshes meshing messaged messages messed messes messiahs messier messiest
messing metals meted meteors metered metering meters metes methods meting metrics metros mewed
mewing mewled mewling mewls mews mezzos miasmas microbes microns midairs middles midges midlands
midriffs midterms midways midweeks miffed miffing miffs mightier migrants migrated migrates milder
mildest mildewed mildews mileages miles milieus militias milked milkier milkiest milking milks
milled millers millets milling millions mills mimed mimes mimicked mimics miming mimosas minarets
minced mincers minces mincing minded minding minds mindsets mined minerals miners mines mingled
mingles mingling minicabs minimums mining minions minis minivans minks minnows minored minoring
minors minted mintier mintiest minting mints minuets minuses minutes minxes miracles mirages mired
mires miring mirrored mirrors miscasts miscued miscues miscuing misdeeds misdials miseries misers
misfiled misfiles misfired misfires misfits mishaps mishears mislays misleads misnamed misnames
misreads misruled misrules missed misses missiles missions missives missteps mistakes misted misters
mistier mistiest mistimed mistimes misting mists mistyped mistypes misused misuses misusing mitered
mitering miters mites mittens mitts mixed mixers mixes mixing mixtures mixups moaned moaning moans
moats mobbed mobbing mobiles mobs mobsters mochas mocked mockers mocking mocks mockups modals
modeled modeling models modems moderns modes modified modifies modules moguls moistens moister
moistest mojos molars molded moldier moldiest moldings molds moles mollusks molted molting molts
moments mommas mommies moms monarchs moneys mongers mongrels monikers monitors monkeyed monkeys
monks monocles monsoons monsters montages months mooched moochers mooches mooching moodier moodiest
moods mooed mooing mooned mooning moons moored moorhens moorings moors moos mooted mooting moots
mopeds mopes moping mopped moppets mopping mops moraines morals morasses morays morels morgues
mornings morns morons morphed morphing morphs morsels mortals mortared mortars mortised mortises
mosaics moseyed moseying moseys mosques mosses mossier mossiest motels motes mothered mothers moths
motifs motioned motions motives motored motoring motors mottled mottles mottling mottos mounded
mounding mounds mounted mounting mounts mourned mourners mourning mourns moused mousers mouses
mousier mousiest mousing mousses mouthed mouthing mouths moved movers moves movies moving mowed
mowers mowing mows mucked muckier muckiest mucking mucks muddied muddier muddies muddiest muddled
muddles muddling muddying mudflats mudrooms muezzins muffed muffing muffins muffled mufflers muffles
muffling muffs mugged muggers muggier muggiest muggings mugs mugshots mulched mulches mulching mules
mulled mullets mulling mullions mulls mumbled mumbles mumbling mummers mummies mums munched munchers
munches munching murals murdered murders murkier murkiest murmured murmurs muscled muscles muscling
mused muses museums mushed mushers mushes mushier mushiest mushing musicals musings muskets muskier
muskiest muskrats musks muslins mussed mussels musses mussing mustangs mustards mustered musters
mustier mustiest musts mutagens mutants mutated mutates mutating muted mutes muting mutinied
mutinies muttered mutters mutts muumuus muzzled muzzles muzzling mynahs myriads myrtles mystics
myths nabbed nabbing nabs nachos nadirs nagged nagging nags naiads nailed nailing nails named names
naming nannies napes napkins napped nappies naps narrated narrates narrowed narrower narrows
narwhals nasals nastier nasties nastiest nations natives nattered natters nattier nattiest naturals
natures navels naves navies nays neared nearer nearest nearing nears neatened neatens neater neatest
nebulas necking necks neckties nectars needed needier neediest needing needled needles needling
needs negated negates negating neglects neighed neighing neighs neons nephews nerdier nerdiest nerds
nerves nested nesting nestled nestles nestling nests netballs nets netted netting nettled nettles
nettling networks neurons neutered neuters neutrals neutrons newbies newborns newels newer newest
newsboys newts nexuses nibbled nibblers nibbles nibbling nibs nicer nicest niceties niches nicked
nickels nicking nicks nieces niftier niftiest niggled niggles niggling nighties nights nimbler
nimblest nimbuses nines nineties ninjas ninnies ninths nipped nippers nippier nippiest nipping
nipples nips nitpicks nitrates nits nitwits nixed nixes nixing nobler nobles noblest nobodies nodded
nodding nodes nods nodules noels noggins noises noisier noisiest nomads nominees nonagons noodled
noodles noodling nooks noons nooses normals norms nosed nosegays noses noshed noshes noshing nosier
nosiest nosing nostrils notables notaries notated notates notating notched notches notching noted
notepads notes nothings noticed notices noticing notified notifies noting notions nougats noughts
nouns novas novellas novels novenas novices nozzles nuances nubs nudes nudged nudges nudging nudists
nuggets nuked nukes nuking nulls numbed numbered numbers numbing numbs numerals nuns nuptials nursed
nurses nursing nurtured nurtures nutcases nutmegs nuts nuttier nuttiest nuzzled nuzzles nuzzling
nylons nymphs oafs oaks oarlocks oars oatcakes oaths oats obelisks obeyed obeying obeys objected
objects obliged obliges obliging obliques oblongs oboes oboists obscured obscures observed observes
obsessed obsesses obtained obtains obviated obviates ocarinas occluded occludes occupied occupies
occurred occurs oceans ocelots ochers octagons octaves octets oculists oddballs odder oddest
oddities odes odors odysseys offcuts offed offended offends offenses offered offering offers
officers offices offloads offs offsets ogled ogles ogling ogres ogresses ohms ohs oilcans oiled
oilers oilier oiliest oiling oils oilskins oinked oinking oinks okapis okayed okaying okays oldest
oldies olives omegas omelets omens omits omitted omitting onions onsets oohed oohing oohs oozed
oozes oozing opals opened openers openings opens operands operas operated operates opiates opined
opines opining opinions opossums opposed opposes opposing opted optics optimums opting optioned
options opts opuses oracles orals oranges orated orates orating orations orators orbitals orbited
orbiters orbiting orbits orbs orcas orchards orchids ordained ordains ordeals ordered ordering
orders ordinals ores organics organs oriented orients orifices origins orioles orphaned orphans
osiers ospreys ossified ossifies others otters ottomans ounces ousted ousters ousting ousts outages
outbacks outbids outboxes outcasts outcomes outcries outcrops outdoes outdoing outed outfalls
outfits outflows outfoxed outfoxes outgrows outings outlasts outlawed outlaws outlays outlets
outliers outlined outlines outlived outlives outlooks outpaced outpaces outplays outposts outputs
outraged outrages outranks outruns outs outsells outsets outsides outstays outtakes outvoted
outvotes outwears outwits ovals ovaries ovations ovens overacts overages overalls overawed overawes
overbids overdoes overeats overlaps overlays overpays overruns overs oversees overused overuses
ovoids ovulated ovulates ovules owed owes owing owlets owls owned owners owning owns oxbows oxcarts
oxidants oxides oxidized oxidizes oxtails oysters paced pacers paces pacified pacifies pacing
packaged packages packed packers packets packing packs pacts padded paddies padding paddled paddlers
paddles paddling paddocks padlocks padres pads paeans paellas pagans pageants paged pagers pages
paging pagodas pails pained paining pains painted painters painting paints paired pairings pairs
paisleys palaces palates palavers paled paler pales palest palettes paling palled pallets palling
palls palmed palming palmists palms palpated palpates pals palsies pampered pampers panaceas
pancaked pancakes pandas pandered panders paneled paneling panels panes pangs panicked panics panned
panniers panning pans pansies panted panthers panting pantries papas papayas papered papering papers
parables paraded parades parading paragons parapets parasols parboils parceled parcels parched
parches parching pardoned pardons pared parented parents pares parfaits pariahs parings parishes
parities parkas parked parks parkways parlayed parlays parleyed parleys parlors parodied parodies
paroled paroles paroling parquets parried parries parroted parrots parrying pars parsed parsers
parses parsing parsnips parsons partakes parted partials partied parties partings partners parts
partying pas passages passed passers passes passings passions passives passkeys pastas pasted
pastels pastes pastier pasties pastiest pastimes pasting pastors pastries pasts pastured pastures
patched patches patchier patching patellas patented patents pates paths pathways patients patinas
patios patriots patrols patrons pats patsies patted pattered patterns patters patties patting
paunches paupers paused pauses pausing paved pavers paves paving pawed pawing pawned pawning pawns
pawpaws paws payables paybacks paydays payees payers paying payloads payments payoffs payouts
payrolls pays peaches peachier peacocks peafowls peahens peaked peaking peaks pealed pealing peals
peanuts pearled pearlier pearling pearls pears peas peasants pebbles pecans pecked pecking pecks
pectins pedaled pedaling pedals pedants peddled peddlers peddles peddling pedicabs peeked peeking
peeks peeled peelers peelings peels peeped peepers peeping peeps peerages peered peering peers
peeved peeves peeving pegged pegging pegs pelicans pellets pelted pelting pelts pelvises penances
penciled pencils pendants penguins pennants penned pennies penning pennons pens pensions peonies
peons peopled peoples peopling pepped peppered peppers peppier peppiest pepping peps percales
percents perched perches perching perfects performs perfumed perfumes pergolas perils periods
perished perishes perjured perjures perked perkier perkiest perking perks permed perming permits
perms persists personas persons pertains perturbs perusals perused peruses perusing pervaded
pervades perverts pesetas peskier peskiest pesos pestered pesters pestles pestos pests petals
petites petrels pets petted pettier pettiest petting petunias pews phantoms pharaohs phased phasers
phases phasing phials phobias phoned phonemes phones phonier phonies phoniest phoning photons photos
phrased phrases phrasing pianists pianos piazzas picadors piccolos pickaxes picked pickers picketed
pickets pickier pickiest pickings pickled pickles pickling picks pickups picnics pictured pictures
pidgins pieced pieces piecing pierced pierces piercing piers pies pieties pigeons pigged piggies
pigging piglets pigments pigpens pigs pigskins pigsties pigtails pikes pilafs piled piles pileups
pilfered pilfers pilgrims pilings pillaged pillages pillared pillars pillions pillows pills piloted
piloting pilots pimentos pimples pinatas pinballs pincers pinched pinches pinching pined pines
pinged pinging pings pinheads pinholes pining pinioned pinions pinker pinkest pinkies pinks pinned
pinning pins pintos pints pinups pioneers piped pipers pipes pipettes piping pipits pipped pipping
pippins pips piqued piques piquing piracies piranhas pirated pirates pirating pistils pistols
pistons pitas pitched pitchers pitches pitching pitfalls pithier pithiest pitied pities pitons pits
pitted pitting pitying pivoted pivoting pivots pixels pixies pizzas placards placated placates
placebos placed places placing plackets plagued plagues plaguing plaids plainer plainest plains
plaited plaiting plaits planed planers planes planets planing planked planking planks planned
planners planning plans planted planters planting plants plaques plasmas plasters plastics plateaus
plated plates plating platoons platters plaudits playacts played players playing playoffs playpens
plays plazas pleaded pleading pleads pleas pleased pleases pleasing pleated pleating pleats pledged
pledges pledging plied plies plights plinths plodded plodders plodding plods plopped plopping plops
plots plotted plotters plotting plovers plowed plowing plows ploys plucked pluckier plucking plucks
plugged plugging plugins plugs plumages plumbed plumbers plumbing plumbs plumed plumes pluming
plummets plumped plumper plumpest plumping plumps plums plunders plunged plungers plunges plunging
plunked plunking plunks plurals pluses plusher plushes plushest plying poached poachers poaches
poaching pocked pocketed pockets pocking pocks podcasts podded podding podiums pods poems poetics
poets pogroms pointed pointers pointier pointing points poised poises poising poisoned poisons poked
pokes poking polecats poled polemics poles policed polices policies policing poling polished
polishes politer politest polkas polled pollens polling pollocks polls polluted pollutes polos
polygons polymers polyps pomades pomelos pommels pompoms ponchos pondered ponders ponds ponied
ponies pontiffs pontoons ponying pooches poodles pooled pooling pools pooped pooping poops poorer
poorest popes popguns poplars popovers popped poppers poppies popping pops popups porches pored
pores poring porkers portaged portages portals ported portends portents porters porticos porting
portions portlier portrays ports posed posers poses posher poshest posies posing posited positing
posits posses possums posted posters postings posts postured postures potatoes potholed potholes
potions potlucks pots potshots potted pottered potters potties potting pouches pounced pounces
pouncing pounded pounding pounds poured pouring pours pouted pouting pouts powdered powders powered
powering powers powwows poxes prairies praised praises praising pralines prams pranced prances
prancing pranked pranking pranks prattled prattles prawns prayed prayers praying prays preached
preaches preceded precedes precepts precooks predated predates predicts preempts preened preening
preens prefaced prefaces prefects prefers prefixed prefixes preheats prelates preloads preludes
premiers premised premises premiums prepared prepares prepays prepped preppier preppies prepping
preps prequels presaged presages presents presets presided presides presorts pressed pressers
presses pressing presumed presumes preteens pretends pretexts prettied prettier pretties pretzels
prevails prevents previews preyed preying preys priced prices pricing pricked pricking prickled
prickles pricks prided prides priding pried pries priests prigs primates primed primers primes
priming primped primping primps princes printed printers printing prints priories priors prisms
prisons prissier privates privets privies prized prizes prizing probated probates probed probes
probing problems proceeds proctors procured procures prodded prodding prods produced produces
products profaned profanes proffers profiled profiles profited profits programs projects prolongs
promised promises promos promoted promotes prompted prompts proms prongs pronouns proofed proofing
proofs propels prophets proposed proposes propped propping props prorated prorates pros prospers
protects proteges proteins protests protons prouder proudest proved proverbs proves provided
provides proving provisos provoked provokes provosts prowled prowlers prowling prowls prows proxies
prudes pruned pruners prunes prunings prying psalms psyched psyches psychics psyching psychs publics
pubs puckered puckers pucks puddings puddled puddles puddling pudgier pudgiest pueblos puffed
puffers puffier puffiest puffing puffins puffs pugs puked pukes puking pulled pullers pullets
pulleys pulling pullouts pulls pulped pulping pulpits pulps pulsars pulsated pulsates pulsed pulses
pulsing pumas pummeled pummels pumped pumping pumpkins pumps punched punchers punches punchier
punching pundits punier puniest punished punishes punks punned punning puns punsters punted punters
punting punts pupas pupils puppets puppies pups pureed pureeing purees purer purest purged purges
purging purified purifies purists puritans purities purled purling purloins purls purples purports
purposed purposes purred purring purrs pursed pursers purses pursing pursued pursuers pursues
pursuing pursuits purveyed purveys purviews pushed pushers pushes pushier pushiest pushing pushpins
pushups pustules puts putted puttered putters putting putts puzzled puzzlers puzzles puzzling pylons
pyramids pyres pyrites pythons quacked quacking quacks quads quaffed quaffing quaffs quahogs quailed
quailing quails quainter quaked quakes quaking qualms quarks quarrels quarried quarries quarters
quartets quarts quasars quashed quashes quashing quavered quavers quays queasier queened queening
queens quelled quelling quells quenched quenches queried queries querying quested questing quests
queued queues queuing quibbled quibbles quiches quickens quicker quickest quickies quids quieted
quieter quietest quieting quiets quills quilted quilters quilting quilts quinces quintets quipped
quipping quips quirkier quirks quits quitters quitting quivered quivers quizzed quizzes quizzing
quoits quorums quotas quoted quotes quoting rabbis rabbits raccoons raced racers races raceways
racier raciest racists racked rackets racking racks racquets radars radials radiated radiates
radicals radioed radioing radios radishes radiuses raffled raffles raffling rafted rafters rafting
rafts raged rages ragging raging ragouts rags raided raiders raiding raids railcars railed railings
rails railways rainbows rained rainier rainiest raining rains raised raises raising raisins raked
rakes raking rallied rallies rallying rambled ramblers rambles rambling ramekins rammed ramming
rampaged rampages ramparts ramped ramping ramps ramrods rams ranched ranchers ranches ranching
ranged rangers ranges ranging ranked rankings rankled rankles rankling ranks ransacks ransomed
ransoms ranted rantings rants rapids rapiers rapped rappels rappers rapping rapports raps raptors
raptures rarebits rarer rarest rarities rascals rashers rashest rasped raspier raspiest rasping
rasps ratchets rated rates ratified ratifies ratings rationed rations ratios rats rattans ratted
rattier rattiest ratting rattled rattlers rattles rattling ravaged ravages ravaging raved raveled
raveling ravels ravens raves ravines ravings raviolis ravished ravishes rawer rawest rawhides rays
razed razes razing razors reached reaches reaching reacted reacting reactors reacts readers readied
readier readies readiest readings readmits readouts reads readying reagents realigns realists
realized realizes realms reamed reaming reams reaped reapers reaping reaps reared rearing rearmed
rearming rearms rears reasoned reasons rebated rebates rebating rebelled rebels rebirths rebooked
rebooks rebooted reboots rebounds rebuffed rebuffs rebuilds rebuked rebukes rebuking rebuses rebuts
rebutted recalled recalls recanted recants recapped recaps recasts receded recedes receding receipts
received receives recessed recesses rechecks recipes recitals recited recites reciting reckoned
reckons reclaims reclined reclines recluses recoiled recoils recolors recopied recopies recorded
records recounts recouped recoups recovers recruits rectors recurred recurs recycled recycles
redacted redacts redbirds redcoats reddened reddens redder reddest redeemed redeems redheads
redialed redials redoes redoing redoubts redrafts redraws reds reduced reduces reducing redwoods
reeds reefed reefing reefs reeked reeking reeks reelects reeled reeling reels reenacts reenters
refereed referees referred refers reffed reffing refiled refiles refiling refilled refills refined
refiners refines refining refits refitted reflects reflexes refolded refolds reformed reforms
refracts refrains refried refries refrying refs refueled refuels refugees refuges refunded refunds
refusals refused refuses refusing refuted refutes refuting regained regains regaled regales regaling
regarded regards regattas regents regifted regifts regimens regimes regions regrets regroups regrows
regulars rehabs rehashed rehashes reheated reheats rehired rehires rehiring reigned reigning reigns
reined reining reins reissued reissues rejected rejects rejoiced rejoices rejoined rejoins relabels
relapsed relapses related relates relating relaxed relaxes relaxing relayed relaying relays relearns
released releases relented relents relics relied reliefs relies relieved relieves relights relished
relishes relived relives reliving reloaded reloads relying remained remains remakes remaking
remanded remands remapped remaps remarked remarks remedied remedies reminded reminds remits remitted
remixed remixes remixing remnants remodels remoter remotes remotest remounts removals removed
removers removes removing renamed renames renaming rended rendered renders rending rends reneged
reneges reneging renewals renewed renewing renews rentals rented renters renting rents reopened
reopens reorders repacked repacks repaints repaired repairs repasts repaved repaves repaving
repaying repays repealed repeals repeated repeats repelled repels repented repents repines replaced
replaces replants replayed replays replicas replied replies replying reported reports reposed
reposes reposing reposted reposts repriced reprices reprints reprised reprises reproofs reproved
reproves reps reptiles repulsed repulses reputed reputes reputing requests requiems required
requires requited requites rereads rerouted reroutes reruns resales rescans rescinds rescued
rescuers rescues rescuing resealed reseals reseated reseats reseeded reseeds resells resends
resented resents reserved reserves resets reshaped reshapes resided resides residing residues
resigned resigns resins resisted resists resized resizes resizing resolved resolves resorted resorts
resounds respects respired respires respites responds restacks restarts restated restates rested
resting restocks restored restores rests restyled restyles resulted results resumed resumes resuming
retailed retails retained retains retakes retaking retched retches retching retells retested retests
rethinks retied reties retinas retinues retired retirees retires retiring retitled retitles retooled
retools retorted retorts retraced retraces retracts retrains retreads retreats retrials retried
retries retrying retuned retunes retuning returned returns retying retyped retypes retyping reunions
reunited reunites reused reuses reusing revamped revamps revealed reveals reveled revelers reveling
revels revenged revenges revenues revered reveres reveries revering reversed reverses reverted
reverts reviewed reviews reviled reviles reviling revised revises revising revisits revivals revived
revives reviving revoked revokes revoking revolted revolts revolved revolves revs revues revved
revving rewarded rewards rewinds rewired rewires rewiring reworded rewords reworked reworks rewraps
rewrites rezoned rezones rezoning rhinos rhizomes rhymed rhymes rhyming rhythms ribbed ribbing
ribbons ribcages ribs riced rices richer richest ricing ridding riddled riddles riddling riders
rides ridged ridges ridging riding rids riffed riffing riffled riffles riffling riffs rifled rifles
rifling rifts rigged riggers riggings righted righting rights rigors rigs riled riles riling rills
rimmed rimming rims rinds ringed ringers ringing ringlets rings rinks rinsed rinses rinsing rioted
rioters rioting riots ripcords ripened ripening ripens riper ripest ripoffs ripostes ripped rippers
ripping rippled ripples rippling rips riptides risers rises risings risked riskier riskiest risking
risks risottos rites rituals ritzier ritziest rivaled rivaling rivals rivers riveted riveting rivets
rivulets roaches roadbeds roadies roadmaps roads roadways roamed roamers roaming roams roans roared
roaring roars roasted roasters roasting roasts robbed robbers robbing robed robes robing robins
robots robs rocked rockers rocketed rockets rockier rockiest rocking rocks rodents rodeos rods roes
rogues roiled roiling roils roles rolled rollers rollicks rolling rollouts rolls romanced romances
romped romping romps rondos roofed roofers roofing roofs rooftops rookies rooks roomed roomfuls
roomier roomiest rooming rooms roosted roosters roosting roosts rooted rooting roots roped ropes
roping rosaries rosebuds roses rosettes rosier rosiest rosins rosters rostrums rotaries rotated
rotates rotating rotors rots rotted rotting rotundas rouged rouges roughed roughens rougher roughest
roughing roughs rouging rounded rounder roundest rounding rounds roundups roused rouses rousing
rousted rousting rousts routed routers routes routines routing routs roved rovers roves roving
rowans rowboats rowdier rowdies rowdiest rowed rowers rowing rows royals rubbed rubbers rubbings
rubdowns rubes rubies rubles rubrics rubs ruckuses rudders ruddier ruddiest ruder rudest rued rues
ruffians ruffled ruffles ruffling ruffs rugs ruined ruing ruining ruins ruled rulers rules rulings
rumbas rumbled rumbles rumbling rummaged rummages rummies rumored rumoring rumors rumpled rumples
rumpling rumps rums runaways rundowns runes rungs runners runnier runniest running runoffs runs
runtimes runts runways rupees ruptured ruptures ruses rushed rushes rushing russets rusted rustics
rustier rustiest rusting rustled rustlers rustles rustling rusts ruts rutted rutting ryes sabbaths
sabers sables sachets sacked sackfuls sackings sacks sacs saddened saddens sadder saddest saddled
saddlers saddles saddling sadists safaris safer safes safest safeties sagas sages sagged saggier
saggiest sagging sags sailed sailings sailors sails saints sakes salaamed salaams salads salamis
salaries sales sallied sallies sallying salmons salons saloons salsas salted saltier saltiest
salting salts saluted salutes saluting salvaged salvages salved salvers salves salving salvos sambas
samosas samovars sampans sampled samplers samples sampling samurais sanctums sandaled sandals
sandbags sandbars sanded sanders sandier sandiest sanding sandlots sandpits sands saner sanest
sangrias saplings sapped sappers sappier sappiest sapping saps sardines saris sarongs sashayed
sashays sashes sassed sasses sassier sassiest sassing satchels sated sates satiated satiates sating
satins satires satsumas satyrs sauced saucers sauces saucier sauciest saucing saunas saunters
sausages sautes savaged savages savaging savannas savants saved savers saves savings saviors savored
savories savoring savors sawed sawing sawmills saws sawyers saxes sayings says scabbed scabbing
scabs scalars scalded scalding scalds scaled scales scalier scaliest scaling scallops scalped
scalpels scalping scalps scammed scamming scampers scamps scams scandals scanned scanners scanning
scans scantier scapulas scarabs scarcer scarcest scared scares scarfed scarfing scarfs scarier
scariest scaring scarlets scarps scarred scarring scars scats scatted scatters scatting scenes
scented scenting scents scepters schemas schemed schemes scheming scherzos schisms schleps scholars
schooled schools sciences scions scoffed scoffers scoffing scoffs scolded scolding scolds sconces
scones scooped scoopers scooping scoops scooted scooters scooting scoots scoped scopes scoping
scorched scorches scored scorers scores scoring scorned scorning scorns scotched scotches scoured
scourged scourges scouring scours scouted scouting scouts scowled scowling scowls scows scrammed
scrams scraped scrapers scrapes scraping scrapped scraps scrawled scrawls screamed screams screeds
screened screens screwed screwier screwing screws scribed scribes scribing scrimped scrimps scripted
scripts scrolled scrolls scrooges scrubbed scrubs scruffs scrums scrupled scruples scudded scudding
scuds scuffed scuffing scuffled scuffles scuffs sculled sculling sculls sculpted sculpts scuppers
scurried scurries scuttled scuttles scythed scythes scything seabeds seabirds seafoods seagulls
sealants sealed sealers sealing seals seamed seaming seams seances seaports searched searches seared
searing sears seas seasides seasoned seasons seated seatings seats seawalls seaways seaweeds secants
seceded secedes seceding secluded secludes seconded seconds secreted secretes secrets sections
sectors sects secured secures securing sedans sedated sedates sedating sedges seduced seduces
seducing seedbeds seeded seedier seediest seedings seeds seeing seekers seeking seeks seemed seeming
seems seeped seeping seeps seers sees seesawed seesaws seethed seethes seething segments segued
segues seguing seized seizes seizing seizures selected selects selfies sellers selling sellouts
sells seltzers seminars semis senates senators senders sending sendoffs sends seniors senoras sensed
senses sensing sensors sentries sepals septets sequels sequins sequoias serapes seraphs serfs
serials serifs sermons serpents serums servants served servers serves serviced services servings
servos sessions setbacks sets settees setters settings settled settlers settles settling setups
sevens sevenths severed severer severest severing severs sewed sewers sewing sews sexes sexier
sexiest sexists sextants sextets sextons shabbier shacked shacking shackled shackles shacks shaded
shades shadier shadiest shadings shadowed shadows shafted shafting shafts shaggier shahs shakers
shakes shakeups shakier shakiest shaking shales shallots shallows shamans shambled shambles shamed
shames shaming shammed shamming shampoos shams shanked shanking shanks shanties shaped shapers
shapes shaping shards shared sharers shares sharing sharks sharpens sharper sharpest sharps shatters
shaved shavers shaves shavings shawls sheared shearers shearing shears sheathed sheathes sheaths
shedding sheds sheens sheers sheeted sheeting sheets sheikhs sheiks shekels shellacs shelled
shelling shells shelters shelved shelves shelving sherbets sheriffs sherries shied shielded shields
shies shifted shiftier shifting shifts shimmed shimmers shimmied shimmies shimming shims shindigs
shined shiners shines shingled shingles shinier shiniest shining shinned shinning shins shipped
shippers shipping ships shires shirked shirking shirks shirts shivered shivers shoals shocked
shockers shocking shocks shoddier shoed shoeing shoes shoguns shooed shooing shoos shooters shooting
shoots shopped shoppers shopping shops shored shores shoring shorted shortens shorter shortest
shorting shorts shotguns shots shouted shouting shouts shoved shoveled shovels shoves shoving showed
showered showers showier showiest showings shows shredded shreds shrewder shrews shrieked shrieks
shrikes shrilled shriller shrills shrimps shrines shrinks shrivels shrouded shrouds shrubs shrugged
shrugs shucked shucking shucks shudders shuffled shuffles shunned shunning shuns shunted shunting
shunts shushed shushes shushing shutouts shuts shutters shutting shuttled shuttles shyer shyest
shying siblings sickbays sickbeds sickened sickens sicker sickest sickles sidearms sidebars sidecars
sided sides sidings sidled sidles sidling sieges sierras siestas sieved sieves sieving sifted
sifters siftings sifts sighed sighing sighs sighted sighting sights signaled signals signed signers
signets signings signs signups silenced silences silkier silkiest silks sillier sillies silliest
sills siloed siloing silos silted silting silts silvered silvers simians similes simmered simmers
simpered simpers simpler simplest sines sinews singed singeing singers singes singing singled
singles singlets singling sings sinkers sinkings sinks sinned sinners sinning sins sinuses siphoned
siphons sipped sipping sips sired sirens sires siring sirloins sirs sisters sitars sitcoms sited
sites siting sits sitters sittings situated situates sixes sixteens sixties sized sizes sizing
sizzled sizzles sizzling skated skaters skates skating skeins skeptics sketched sketches skewed
skewered skewers skewing skews skidded skidding skids skied skiers skies skiffs skiing skilled
skillets skilling skills skimmed skimmers skimming skimped skimpier skimping skimps skims skinks
skinned skinners skinnier skinning skins skipped skippers skipping skips skirted skirting skirts
skis skits skitters skittles skulked skulking skulks skulls skunked skunking skunks skycaps skydived
skydives skylarks skylines slabs slacked slackens slackers slacking slacks slagged slagging slags
slaked slakes slaking slalomed slaloms slammed slammers slamming slams slanders slanted slanting
slants slapped slapping slaps slashed slashers slashes slashing slated slates slathers slating slats
slaved slaves slaving slaws slayed slayers slayings slays sleazes sleazier sledded sledding sledged
sledges sledging sleds sleeker sleekest sleepers sleepier sleeping sleeps sleeted sleeting sleets
sleeves sleighs sleights sleuthed sleuths slewed slewing slews sliced slicers slices slicing slicked
slickers slickest slicking slicks sliders slides sliding slighted slights slimed slimes slimier
slimiest sliming slimmed slimmer slimmest slimming slims slingers slinging slings slinking slinks
slipped slippers slipping slips slipups slipways slithers slits slitting slivered slivers slobbers
slobs sloes slogans slogged slogging slogs sloops sloped slopes sloping slopped sloppier slopping
slops sloshed sloshes sloshing sloths slots slotted slotting slouched slouches sloughed sloughs
slowed slower slowest slowing slows sludges slugged sluggers slugging slugs sluiced sluices sluicing
slumbers slummed slumming slumped slumping slumps slums slurped slurping slurps slurred slurries
slurring slurs slushier slushies slyer slyest smacked smackers smacking smacks smaller smallest
smalls smarted smartens smarter smartest smarting smarts smashed smashes smashing smeared smearing
smears smelled smellier smelling smells smelted smelters smelting smelts smidgens smidges smiled
smiles smileys smiling smirked smirking smirks smites smiths smiting smocked smocking smocks
smoggier smogs smoked smokers smokes smokier smokiest smoking smolders smooched smooches smoothed
smoother smooths smothers smudged smudges smudging smugger smuggest smuggled smuggles snacked
snacking snacks snafus snagged snagging snags snails snaked snakes snaking snapped snappers snappier
snapping snaps snared snares snaring snarkier snarled snarling snarls snatched snatches snazzier
sneaked sneakers sneakier sneaking sneaks sneered sneering sneers sneezed sneezers sneezes sneezing
snickers sniffed sniffers sniffing sniffled sniffles sniffs sniped snipers snipes sniping snipped
snippets snippier snipping snips snitched snitches snits sniveled snivels snobbier snobs snoods
snookers snooped snooping snoops snootier snoozed snoozes snoozing snored snorers snores snoring
snorkels snorted snorting snorts snottier snouts snowcaps snowed snowier snowiest snowing snows
snubbed snubbing snubs snuffed snuffers snuffing snuffled snuffles snuffs snugger snuggest snuggled
snuggles soaked soakers soakings soaks soaped soapier soapiest soaping soaps soared soaring soars
sobbed sobbing sobered sobering sobers sobs socials socked sockets socking socks sodas sodded
sodding sods sofas softened softens softer softest softies soggier soggiest soiled soiling soils
sojourns solaced solaces solacing soldered solders soldiers soled soles solicits solids soling
soloed soloing soloists solos solved solvents solvers solves solving sonars sonatas songs sonnets
sons sooner soonest soothed soothes soothing sootier sootiest sophists sopped sopping sopranos sops
sorbets sorer sores sorest sorrels sorrier sorriest sorrowed sorrows sorted sorters sorties sorting
sorts souffles souls sounded sounding sounds souped soupier soupiest souping soups sourced sources
sourcing soured sourer sourest souring sours soused souses sousing sowed sowers sowing sows soybeans
spaced spacers spaces spacings spackled spackles spaded spades spading spammed spammers spamming
spams spangles spaniels spanked spanking spanks spanned spanners spanning spans spared sparer spares
sparest sparing sparked sparking sparkled sparkles sparks sparred sparring sparrows spars sparser
sparsest spas spasmed spasming spasms spates spats spatters spatulas spawned spawning spawns spayed
spaying spays speakers speaking speaks speared spearing spears specials speckled speckles specks
specs specters speeches speeded speeders speedier speeding speeds speedups spelled spellers spelling
spells spenders spending spends spewed spewing spews spheres sphinxes spiced spices spicier spiciest
spicing spiders spied spiels spies spiffier spigots spiked spikes spikier spikiest spiking spilled
spilling spills spindles spines spinets spinners spinning spinoffs spins spiraled spirals spires
spirited spirits spited spites spiting spits spitters spitting splashed splashes splats splatted
splayed splaying splays spleens spliced splicers splices splicing splinted splints splits splurged
splurges spoiled spoilers spoiling spoils spokes sponged sponges spongier sponging sponsors spoofed
spoofing spoofs spooked spookier spooking spooks spooled spooling spools spooned spooning spoons
spores sported sportier sporting sports spots spotted spotters spottier spotting spouses spouted
spouting spouts sprained sprains sprats sprawled sprawls sprayed sprayers spraying sprays spreads
sprees sprigs springs sprinted sprints sprites spritzed spritzes sprouted sprouts spruced spruces
sprucing spuds spunkier spurned spurning spurns spurred spurring spurs spurted spurting spurts
sputters spying squabs squads squalls squared squares squaring squashed squashes squats squatted
squawked squawks squeaked squeaks squealed squeals squeezed squeezes squibs squids squinted squints
squired squires squiring squirmed squirms squirted squirts squished squishes stabbed stabbing
stabled stables stabling stabs stacked stackers stacking stacks stadiums staffed staffers staffing
staffs staged stages staggers stagings stags stained staining stains stairs staked stakes staking
staler stalest stalked stalkers stalking stalks stalled stalling stalls stamens stammers stamped
stamping stamps stances stanched stanches standing stands standups stanzas stapled staplers staples
stapling starched starches stared stares staring starker starkest starlets starred starring stars
started starters starting startled startles starts startups starved starves starving stashed stashes
stashing stated states stating stations statues statures statutes staved staves staving stayed
staying stays steadied steadier steadies steaks stealers stealing steals steamed steamers steamier
steaming steams steeds steeled steeling steels steeped steeper steepest steeping steeples steeps
steered steering steers steins stemmed stemming stems stenches stencils stepdads stepmoms stepped
steppers steppes stepping steps stepsons stereos sterner sternest sterns steroids stewards stewed
stewing stews stickers stickier stickies sticking sticks stickups sties stiffed stiffens stiffer
stiffest stiffing stiffs stifled stifles stifling stigmas stiles stilled stiller stillest stilling
stills stilted stilting stilts stingers stingier stinging stings stinkers stinkier stinking stinks
stinted stinting stints stipends stippled stipples stirred stirrers stirring stirrups stirs stitched
stitches stoats stocked stockier stocks stoics stoked stokers stokes stoking stoles stomachs stomped
stomping stomps stoned stones stonier stoniest stoning stooges stools stooped stooping stoops
stopgaps stopped stoppers stopping stops storages stored stores stories storing storks stormed
stormier storming storms stouter stoutest stouts stoves stowed stowing stows strafed strafes
strafing strained strains straits stranded strands strapped straps straws strayed straying strays
streaked streaks streamed streams streets stressed stresses strewed strewing strews stricter strides
striding strikers strikes striking strings striped stripes striping stripped strips strives striving
strobed strobes strobing stroked strokes stroking strolled strolls stronger stropped strops strudels
strummed strums struts strutted stubbed stubbier stubbing stubbled stubbles stubs stuccoed stuccos
studding students studied studies studios studs studying stuffed stuffier stuffing stuffs stumbled
stumbles stumped stumping stumps stunned stunners stunning stuns stunted stunting stunts stupors
sturdier stutters styes styled styles stylings stylists stylized stylizes styluses stymied stymies
stymying subbed subbing subdued subdues subduing subjects sublets submits subplots subs subsets
subsided subsides subsists subsoils subsumed subsumes subtexts subtler subtlest subtypes subunits
suburbs subverts subways succeeds succored succors succumbs sucked suckered suckers sucking suckled
suckles suckling sucks suctions sudokus sued suedes sues suffered suffers sufficed suffices suffixed
suffixes suffused suffuses sugared sugaring sugars suggests suicides suing suited suites suiting
suitors suits sulfates sulfides sulked sulkier sulkiest sulking sulks sullied sullies sullying
sultanas sultans sultrier sumacs summed summered summers summing summited summits summoned summons
sumps sums sunbeams sunbeds sunburns sundaes sundecks sundered sunders sundials sundowns sundries
sunhats sunlamps sunned sunnier sunniest sunning sunrises sunroofs sunrooms suns sunsets sunspots
suntans supers supped suppers supping supplied supplies supports supposed supposes sups surer surest
sureties surfaced surfaces surfed surfeits surfers surfing surfs surged surgeons surges surging
surlier surliest surmised surmises surnames surtaxes surveyed surveys survived survives suspects
suspends sustains sutured sutures suturing swabbed swabbing swabs swaddled swaddles swaggers swags
swains swallows swamis swamped swampier swamping swamps swankier swans swapped swapping swaps
swarmed swarming swarms swatches swathed swathes swathing swaths swats swatted swatters swatting
swayed swaying sways swearing swears sweated sweaters sweatier sweating sweats sweepers sweeping
sweeps sweetens sweeter sweetest sweeties sweets swelled swelling swells swelters swerved swerves
swerving swifter swiftest swifts swigged swigging swigs swilled swilling swills swimmers swimming
swims swindled swindles swingers swinging swings swiped swipes swiping swirled swirling swirls
swished swishes swishing switched switches swiveled swivels swizzled swizzles swooned swooning
swoons swooped swooping swoops swooshed swooshes swords sylphs symbols symptoms synapses synced
syncing syncs synods synonyms syntaxes syringes syrups systems tabbed tabbies tabbing tableaus
tabled tables tablets tabling tabloids taboos tabs tacked tackier tackiest tacking tackled tacklers
tackles tackling tacks tacos tactics tadpoles tads taffies tagged tagging taglines tags tailed
tailing tailored tailors tails tainted tainting taints takeoffs takeouts takers takes takings
talents tales talked talkers talkies talking talks taller tallest tallied tallies tallying talons
tamales tamed tamers tames tamest taming tamped tampered tampers tamping tamps tanagers tandems
tangelos tangents tangier tangiest tangled tangles tangling tangoed tangoing tangos tangs tankards
tanked tankers tankfuls tanking tanks tanned tanners tanning tannins tans tansies tantrums taped
tapered tapering tapers tapes tapings tapirs tapped tappers tapping taproots taps tardier tardies
tardiest targeted targets tariffs tarmacs tarns taros tarots tarpons tarps tarred tarried tarries
tarring tarrying tars tartans tartars tarter tartest tarts tasked tasking tasks tassels tasted
tasters tastes tastier tastiest tastings tatamis tats tatted tatters tatting tattled tattlers
tattles tattling tattooed tattoos taunted taunting taunts tauter tautest taverns taxed taxes
taxicabs taxied taxiing taxing taxis teabags teacakes teachers teaches teaching teacups teals teamed
teaming teams teapots teared tearing tearooms tears teas teased teasers teases teasing teatimes
teats techies techs teddies teed teeing teemed teeming teems teenier teeniest teens teepees tees
teetered teeters teethed teethes teething telexed telexes telexing tellers tellings tells temblors
temped tempered tempers tempests temping temples tempos temps tempted tempting tempts tenants tended
tendered tenders tending tendons tendrils tends tenets tenners tenons tenors tenpins tens tensed
tenser tenses tensest tensing tensions tented tenths tenting tents tenured tenures tenuring tepees
tequilas termed terming termites terms terns terraced terraces terrains terriers terrors terser
tersest tested testers testier testiest testing tests tethered tethers tetras texted textiles
texting texts textures thanked thanking thanks thatched thatches thawed thawing thaws theaters
thefts theists themed themes theming theorems theories thermals thickens thicker thickest thickets
thieved thieves thieving thighs thimbles thingies things thinkers thinking thinks thinned thinners
thinnest thinning thins thirds thirsted thirsts thirties thistles thongs thoraxes thornier thorns
thoughts thralls thrashed thrashes threaded threads threats threes threshed threshes thrifts
thrilled thrills thrived thrives thriving throated throats throbbed throbs thrones thronged throngs
throwers throwing throws thrummed thrums thrushes thrusts thruways thudded thudding thuds thugs
thumbed thumbing thumbs thumped thumpers thumping thumps thunders thwacked thwacks thwarted thwarts
thyroids tiaras tibias ticked tickers ticketed tickets ticking tickled ticklers tickles tickling
ticks tics tidbits tided tides tidied tidier tidies tidiest tiding tidying tied tiered tiering tiers
ties tiffs tigers tightens tighter tightest tights tildes tiled tiles tilings tilled tillers tilling
tills tilted tilting tilts timbers timbres timed timeouts timers times timings tines tinged tinges
tinging tingled tingles tingling tinier tiniest tinkered tinkers tinkled tinkles tinkling tinned
tinnier tinniest tinning tins tinseled tinsels tinted tinting tints tipoffs tipped tippers tipping
tippled tipples tippling tips tipsier tipsiest tipsters tiptoed tiptoes tirades tired tires tiring
tissues titans tithed tithes tithing titled titles titling tittered titters tizzies toadied toadies
toads toadying toasted toasters toasting toasts tobaccos toddies toddled toddlers toddles toddling
toed toeholds toeing toenails toes toffees togas toggled toggles toggling toiled toilers toilets
toiling toils tokens tolled tolling tolls tollways tomatoes tomboys tombs tomcats tomes toned toners
tones tongs tongued tongues tonguing tonics toning tonnages tons tonsils tonsured tonsures toolbars
tooled tooling toolkits tools toolsets tooted tooting toots topazes topcoats topics topknots topped
toppers toppings toppled topples toppling tops topsails topsides topsoils toques torched torches
torching torments torqued torques torquing torrents torsos tortes torts tortured tortures tossed
tosses tossing tossups totaled totaling totals toted totems totes toting tots totted tottered
totters totting toucans touched touches touchier touching toughed toughens tougher toughest toughing
toughs toupees toured touring tourists tourneys tours tousled tousles tousling touted touting touts
towed toweled toweling towels towered towering towers towheads towing towlines townies towns
towpaths tows toxins toyed toying toys toyshops traced tracers traces tracheas tracings tracked
trackers tracking tracks tractors tracts traded traders trades trading traffics trailed trailers
trailing trails trained trainees trainers training trains traipsed traipses traitors traits tramped
tramping trampled tramples tramps trams trances transits transoms trapezes trapped trappers trapping
traps trashed trashes trashier trashing traumas travails traveled travels trawled trawlers trawling
trawls trays treaded treading treadles treads treasons treated treaties treating treats trebled
trebles trebling treed treeing trees treetops trefoils trekked trekkers trekking treks trembled
trembles tremolos tremors trenched trenches trended trendier trending trends tresses trestles triads
triaged triages triaging trialed trialing trials tribes tribunes tributes tricked trickier tricking
trickled trickles tricks tridents tried tries trifled triflers trifles trifling triggers trikes
trilled trilling trills trimmed trimmers trimmest trimming trims trinkets trios tripled triples
triplets tripling tripods tripped tripping trips triumphs trivets troikas trolled trolleys trolling
trolls trooped troopers trooping troops tropes trophies tropics trots trotted trotters trotting
troubled troubles troughs trounced trounces troupers troupes troves troweled trowels truants truces
trucked truckers trucking trucks trudged trudges trudging truer truest truffles truisms trumped
trumpets trumping trumps trundled trundles trunks trussed trusses trussing trusted trustees trusties
trusting trusts truths trying tryouts trysts tsars tsunamis tubas tubbier tubbiest tubed tubers
tubes tubs tucked tucking tucks tuffets tufting tufts tugboats tugged tugging tugs tuitions tulips
tumbled tumblers tumbles tumbling tummies tumors tumults tunas tundras tuned tuners tunes tuneups
tunics tunings tunneled tunnels turbaned turbans turbines turbos turbots tureens turfed turfing
turfs turkeys turmoils turned turners turnings turnips turnkeys turnoffs turnouts turns turreted
turrets turtles tuskers tusks tussled tussles tussling tussocks tutored tutoring tutors tuts tutted
tutting tutus tuxedos tuxes twanged twanging twangs tweaked tweaking tweaks tweeds tweens tweeted
tweeters tweeting tweets tweezers twelfths twelves twenties twerps twiddled twiddles twigged
twigging twigs twills twined twines twinged twinges twinging twining twinkled twinkles twinned
twinning twins twirled twirlers twirling twirls twisted twisters twistier twisting twists twitched
twitches twits twitters twos twosomes tycoons tying tykes typed types typesets typhoons typified
typifies typing typists typos tyrants udders uglier ugliest ukuleles ulcers ulnas umlauts umpired
umpires umpiring ums unarmed unarming unarms unbarred unbars unbends unbinds unblocks unbolted
unbolts unboxed unboxes unboxing uncapped uncaps unchains unclasps uncles unclips unclogs uncoiled
uncoils uncorked uncorks uncovers uncurled uncurls undoes undoing unearths unfolded unfolds unfurled
unfurls unglued unglues ungluing unguents unhanded unhands unhinged unhinges unhooked unhooks
unicorns unified unifies uniforms unifying unions united unites unities uniting units unknowns
unlaced unlaces unlacing unlearns unlinked unlinks unloaded unloads unlocked unlocks unmakes
unmaking unmarked unmarks unmasked unmasks unmuted unmutes unmuting unnerved unnerves unpacked
unpacks unpaused unpauses unpicked unpicks unpinned unpins unplugs unravels unrolled unrolls
unscrews unsealed unseals unseated unseats unsnaps unsnarls unsticks unstraps untied unties untruths
untucked untucks untwists untying unveiled unveils unwinds unwraps unzipped unzips upbraids updated
updates updating updos updrafts upended upending upends upgraded upgrades upholds uplands uplifted
uplifts uplinks uploaded uploads uppers uprights uproars uprooted uproots ups upsets upshots upsides
upstaged upstages upstarts upsurges upswings uptakes upticks upturns urchins urged urges urging
urinals urinated urinates urns usages used users uses ushered ushering ushers using usurers usurped
usurpers usurping usurps utensils uteruses utilized utilizes utopians utopias uttered uttering
utters uvulas vacated vacates vacating vaccines vacuumed vacuums vagaries vagrants vaguer vaguest
vainer vainest valances valences vales valeted valeting valets valises valleys valued values valuing
valves vamoosed vamooses vamped vamping vampires vamps vandals vanes vanished vanishes vanities vans
vantages vaped vapes vaping vapors variants varied varies varmints varying vases vassals vaster
vastest vats vaulted vaulters vaulting vaults vaunted vaunting vaunts vectors veered veering veers
vegans veggies vehicles veiled veiling veils veining veins velours velvets vended vending vendors
vends veneered veneers venoms vented venting vents ventured ventures venues verandas verbals
verbenas verbs verdicts verged verges verging verified verifies verities vermins versed verses
versing versions vertexes vespers vessels vested vestiges vesting vestries vests vetches veterans
vetoed vetoes vetoing vets vetted vetting vexed vexes vexing viaducts vials vibed vibes vibing
vibrated vibrates vibratos vicars viceroys vices victims victors vicunas videoed videoing videos
vied vies viewed viewers viewings views vigils viler vilest vilified vilifies villages villains
villas vinegars vines vintages vintners vinyls violas violated violates violets violins violists
viols vipers virgins virtues viruses visages visas vises visions visited visiting visitors visits
visors vistas visuals vitals vitamins vixens viziers vlogged vlogging vlogs vocals vodkas vogues
voiced voices voicing voided voiding voids voles volleyed volleys voltages volts volumes vomited
vomiting vomits vortexes voted voters votes voting votives vouched vouchers vouches vouching vowed
vowels vowing vows voyaged voyagers voyages voyaging vroomed vrooming vrooms vultures vying wackier
wackiest wadded wadding waddled waddles waddling waded waders wades wading wadis wads wafers waffled
waffles waffling wafted wafting wafts waged wagered wagering wagers wages wagged wagging waggled
waggles waggling waging wagoners wagons wags wagtails waifs wailed wailing wails waists waited
waiters waiting waits waived waivers waives waiving waked wakened wakening wakens wakes waking
walked walkers walking walkouts walks walkups walkways walled wallets walleyes walling walloped
wallops wallowed wallows walls walnuts walruses waltzed waltzes waltzing wandered wanders wands
waned wanes wangled wangles wangling waning wannabes wanted wanting wants warbled warblers warbles
warbling warded wardens warders warding wards wares warheads warier wariest warlocks warlords warmed
warmers warmest warming warms warmups warned warnings warns warpaths warped warping warps warrants
warred warrens warring warriors wars warships warthogs warts washdays washed washers washes washings
washouts washrags washtubs wasps wasted wasters wastes wasting wastrels watched watchers watches
watching watered watering waters wattages wattles watts waved wavered wavering wavers waves wavier
waviest waving waxed waxes waxing waxwings waxworks waylays ways waysides weakened weakens weaker
weakest weaned weaning weans weapons wearers wearied wearier wearies weariest wears wearying
weaseled weasels weathers weaved weavers weaves weavings webbed webbing webcams webcasts webinars
webpages webs websites wedded weddings wedged wedges wedging weds weeded weeders weedier weediest
weeding weeds weekdays weekends weeklies weeks weepers weepier weepiest weeping weeps weevils wefts
weighed weighing weighs weights weirded weirder weirdest weirding weirdos weirds weirs welcomed
welcomes welded welders welding welds welled welling wells weltered welters welts wended wending
wends westerns wetlands wets wetsuits wetted wetter wettest wetting whacked whacking whacks whaled
whalers whales whaling whammed whammies whamming whams wharfs whatnots wheats wheedled wheedles
wheeled wheelers wheelies wheeling wheels wheezed wheezes wheezing whelks whelped whelping whelps
whets whetted whetting whiffed whiffing whiffs whimpers whims whimsies whined whiners whines whinier
whiniest whining whinnied whinnies whipped whippers whippets whipping whips whirled whirling whirls
whirred whirring whirs whisked whiskers whiskeys whiskies whisking whisks whispers whistled whistles
whitened whitens whiter whites whitest whits whittled whittles whizzed whizzes whizzing wholes
whooped whooping whoops whooshed whooshes whoppers whorls wickets wicking wicks widened widening
widens wider widest widgets widowed widowers widowing widows widths wielded wielding wields wieners
wigged wigging wiggled wigglers wiggles wiggling wigs wigwams wikis wildcats wilder wildest wilds
wiles wilier wiliest willed willows wills wilted wilting wilts wimped wimpier wimpiest wimping
wimples wimps winced winces winched winches winching wincing windbags winded winders windier
windiest windings windows winds windups wined wineries wines winged wingers winging wings wingtips
wining winked winking winks winners winnings winnowed winnows wins wintered winters wiped wipeouts
wipers wipes wiping wired wires wiretaps wirier wiriest wirings wisdoms wised wiser wises wisest
wished wishers wishes wishing wising wispier wispiest wisps witches witching withered withers wits
wittier wittiest wizards wobbled wobbles wobblier wobbling woes woks wolfed wolfing wolfs wombats
wombs wondered wonders wonkier wonkiest wontons woodcuts woodier woodiest woodlots woods wooed
woofed woofers woofing woofs wooing woolens woollier woollies wools woos woozier wooziest worded
wordier wordiest wordings words workdays worked workers workings workouts works workups worlds
wormed worming worms worried worriers worries worrying worsened worsens worships worthier worthies
wounded wounding wounds wowed wowing wows wracked wracking wracks wraiths wrangled wrangles wrapped
wrappers wrapping wraps wreaked wreaking wreaks wreathed wreathes wreaths wrecked wreckers wrecking
wrecks wrenched wrenches wrens wrested wresting wrestled wrestles wrests wretches wriggled wriggles
wrights wringers wringing wrings wrinkled wrinkles wrists writers writes writhed writhes writhing
writings writs wronged wronging wrongs wursts yachted yachts yakked yakking yaks yammered yammers
yams yanked yanking yanks yapped yapping yaps yardages yardarms yards yarns yawed yawing yawned
yawning yawns yaws yeahs yearned yearning yearns years yeas yeasts yelled yelling yellowed yellower
yellows yells yelped yelping yelps yens yeses yetis yews yielded yielding yields yipped yipping yips
yodeled yodelers yodeling yodels yogis yogurts yoked yokels yokes yoking yolks younger youngest
youths yowled yowling yowls yuccas yuckier yuckiest yummier yummiest yuppies yurts zagged zagging
zags zanier zanies zaniest zapped zappers zapping zaps zealots zebras zeniths zephyrs zeroed zeroing
zeros zested zesters zestier zestiest zesting zests zigged zigging zigs zigzags zillions zinged
zingers zinging zings zinnias zipped zippered zippers zipping zips zircons zithers zits zodiacs
zombies zoned zones zoning zoomed zooming zooms zoos zygotes
