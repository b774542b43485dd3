abbeys abbots abided abides abiding absorbed absorbs accents accepted accepts accounts accused
accuses accusing aces ached aches aching acids acorns acres acrobats acted acting actions actors
acts adapted adapting adapts added adders adding adds adjusted adjusts admired admires admiring
adopted adopting adopts adored adores adoring adorned adorning adorns adults adverts advised advises
advising affected affects afforded affords aged agendas agents ages aging agreed agreeing agrees
aided aides aiding aids ailed ailing ails aimed aiming aims aired airing airlines airports airs
airships airways aisles alarmed alarming alarms albums alcoves alerted alerting alerts ales alibis
aliens aligned aligning aligns alleys allies allowed allowing allows alloys almonds alpacas altars
altered altering alters altos amassed amasses amassing amazed amazes ambled ambles ambling amended
amending amends amounted amounts amps amulets amused amuses amusing anagrams anchored anchors angels
angered angering angers angled angles angling angrier angriest animals ankles annoyed annoying
annoys answered answers anthems anthills antiques antlers ants anvils apes apexes appealed appeals
appeared appears apples applied applies applying apps apricots aprons arbors arcades arced arched
archers arches arching archways arcing arcs areas arenas argued argues arguing arias arises arising
arks armadas armbands armed armfuls armies arming armpits armrests arms aromas arranged arranges
arrayed arraying arrays arrested arrests arrived arrives arriving arrows artists arts artworks ashes
asked asking asks aspects aspens assets assisted assists assumed assumes assuming assured assures
assuring asters asylums athletes atlases atoms attached attaches attacked attacks attempts attended
attends attics attracts auks aunts auras authors autos autumns avenues averted averting averts
avoided avoiding avoids awaited awaiting awaits awakes awaking awarded awarding awards awls axed
axes axing axles
babbled babbles babbling babes babies baboons backed backing backlogs backs backups badged badgers
badges badging baffled baffles baffling bagels bagged bagging bagpipes bags bailed bailing bails
baited baiting baits baked bakeries bakers bakes baking balanced balances baled bales baling ballads
ballets balloons ballots balls balms bananas bandages banded banding bandits bands banged bangers
banging bangles bangs banished banishes banjos banked bankers banking banks banned banners banning
banquets bans bantered banters barbers barbs bards bared bares bargains barged barges barging baring
barked barking barks barns barons barred barrels barriers barring bars bartered barters based bases
bashed bashes bashing basing basins basked baskets basking basks basted bastes basting batches
bathed bathers bathes bathing baths bathtubs batons bats batted battered batters batting battled
battles battling baubles bawled bawling bawls bayed baying bayous bays bazaars beaches beacons beads
beagles beakers beaks beamed beaming beams beanbags beans beards bearers bears beasts beaters
beating beats beavers beckoned beckons becomes becoming bedbugs bedded bedding bedpans bedposts
bedrolls bedrooms beds bedsides beeches beehives beelines beeped beeping beeps bees beetles beets
beggars begged begging begs behaved behaves behaving beholds belched belches belching beliefs
believed believes bellboys belles bellhops bellies bellowed bellows bells belonged belongs belted
belting belts benches bending bends berets berries berths bets betting bevels bibs bickered bickers
bicycles bidders bidding bids bigger biggest bikers bikes billed billing bills binders binding binds
bins birches birds births biscuits bishops bites biting bits blacker blackest blades blamed blames
blaming blanched blanches blander blandest blankets blanks blared blares blaring blasted blasting
blasts blazed blazers blazes blazing bleached bleaches bleaker bleakest bleated bleating bleats
bleeding bleeds blended blenders blending blends blessed blesses blessing blimps blinked blinking
blinks blips blisters blobs blocked blocking blocks blocs blokes bloomed blooming blooms blossoms
blots blotted blotting blouses blowing blows blues bluffed bluffing bluffs blunders blunted blunter
bluntest blunting blunts blurred blurring blurs blurted blurting blurts blushed blushes blushing
blusters boarded boarding boards boars boas boasted boasting boasts boats bobbed bobbing bobbins
bobcats bobs bodies boggled boggles boggling bogs boiled boilers boiling boils bolder boldest bolted
bolting bolts bombed bombers bombing bombs bonbons bonded bonding bonds bones bongos bonnets bonuses
booked bookends booking booklets books boomed booming booms boons boosted boosting boosts booted
booths booting boots bordered borders bored bores boring borrowed borrows bossed bosses bossing
botched botches botching bothered bothers bottled bottles bottling bottoms boughs boulders bounced
bounces bouncing bounded bounding bounds bounties bouquets bouts bowed bowers bowing bowled bowlers
bowlines bowling bowls bows boxcars boxed boxers boxes boxing boys braced braces bracing brackets
bragged bragging brags braided braiding braids brains braked brakes braking branched branches
branded branding brands brats braved braver braves bravest braving brawled brawling brawls brayed
braying brays breached breaches breads breaking breaks breathed breathes breaths breeding breeds
breezes brewed brewers brewing brews bribed bribes bribing bricks brides bridged bridges bridging
briefed briefer briefest briefing briefs brighter brimmed brimming brims bringing brings brinks
brisker briskest bristled bristles broader broadest broiled broiling broils brooches brooded
brooding broods brooks brooms brothers broths browned browning browns brows browsed browses browsing
bruised bruises bruising brushed brushes brushing brutes bubbled bubbles bubbling bucked buckets
bucking buckled buckles buckling bucks budded buddies budding budged budges budgets budging buds
buffers buffets bugged buggies bugging bugles bugs builders building builds bulbs bulged bulges
bulging bulldogs bullets bullied bullies bulls bullying bumbled bumbles bumbling bumped bumpers
bumping bumps bunched bunches bunching bundled bundles bundling bungled bungles bungling bungs
bunked bunkers bunking bunks bunnies buns buoys burdens bureaus burgers buried buries burned burners
burning burns burped burping burps burrowed burrows burrs bursting bursts burying buses bushes
busier busiest bustled bustles bustling busts butchers butlers buttered butters buttoned buttons
buyers buying buys buzzards buzzed buzzers buzzes buzzing bytes
cabbages cabinets cabins cables cabs caches cackled cackles cackling cactuses cadets cads cafes
caged cages caging caked cakes caking called callers calling calls calmed calmer calmest calming
calms camels cameos cameras camped campers camps campuses cams canals canaries candies candles caned
canes caning cannons canoes canopies cans cantered canters canvases canyons capers capes capitals
capped capping caps capsules captains captured captures carafes carats caravans cards cared careers
cares caring carols carpets carports carps carried carriers carries carrots carrying cars carted
cartels carting cartons cartoons carts carved carvers carves carving cascades cased cases cashed
cashes cashing casing casinos caskets casks casting castles casts catcalls catches catching catnaps
cats catwalks caused causes causing caved caverns caves caving cawed cawing caws ceased ceases
ceasing cedars ceilings cellars cellos cells cements centers cents cereals chafed chafes chafing
chained chaining chains chairs chalked chalking chalks champed champing champs changed changes
changing channels chanted chanting chants chapels chaps chapters chards charged charges charging
chariots charmed charming charms charred charring chars charted charters charting charts chased
chasers chases chasing chasms chats chatted chatters chatting cheaper cheapest cheated cheating
cheats checked checking checks cheeks cheered cheering cheers cheeses cheetahs chefs cherries chests
chewed chewing chews chickens chicks chided chides chiding chiefs chilled chilling chills chimed
chimes chiming chimneys chimps chins chipped chipping chips chirped chirping chirps chiseled chisels
chives choirs choked chokes choking chomped chomping chomps chooses choosing chopped chopping chops
chords chores choruses chucked chucking chuckled chuckles chucks chugged chugging chugs chunks
churches churned churning churns chutes ciders cigars cinders cinemas circled circles circling
circuits circuses cited cites cities citing citizens claimed claiming claims clamped clamping clamps
clams clanged clanging clangs clanked clanking clanks clans clapped clapping claps clashed clashes
clashing clasped clasping clasps classed classes classing clatters clauses clawed clawing claws
clays cleaned cleaners cleanest cleaning cleans cleared clearer clearest clearing clears clefs
clenched clenches clerks cleverer clicked clicking clicks clients cliffs climates climbed climbers
climbing climbs clinched clinches clinging clings clinked clinking clinks clipped clippers clipping
clips cloaked cloaking cloaks clocked clocking clocks clods clogged clogging clogs cloned clones
cloning closed closer closes closest closets closing cloths clots clouded clouding clouds clovers
cloves clowned clowning clowns clubbed clubbing clubs clucked clucking clucks clues clumped clumping
clumps clusters clutched clutches clutters coached coaches coaching coals coasted coasters coasting
coasts coated coating coats coaxed coaxes coaxing cobbled cobblers cobbles cobbling cobras cobs
cobwebs cockpits coconuts cocoons coddled coddles coddling coded codes coding cods coffees coffers
coffins cogs coiled coiling coils coined coining coins colas colder coldest collars collects
colleges colonies colored coloring colors colts columns combats combed combined combines combing
combs comedies comes comets comforts comics coming commands compared compares competed competes
complied complies composed composes conceals concerts conches condors conducts cones confirms
confused confuses connects conned conning cons consents consists consoled consoles consumed consumes
contacts contains contends contents contests contexts contours converts convoys cooed cooing cooked
cookers cookies cooking cookouts cooks cooled coolers coolest cooling cools coops coos coots coped
copes copied copies coping copped coppers copping cops copycats copying corals cords cores corked
corking corks corncobs cornered corners corns corrects corsets costing costs costumes cots cottages
cottons couches cougars coughed coughing coughs councils counted counters counties counting counts
couples coupons coups courses courted courting courts cousins covens covered covering covers coves
coveted coveting covets cowards cowbells cowboys cowed cowered cowering cowers cowgirls cowhands
cowing cows cowsheds cowslips coyer coyest coyotes crabs cracked crackers cracking crackled crackles
cracks cradled cradles cradling crafted crafting crafts crags crammed cramming cramped cramping
cramps crams craned cranes craning cranked cranking cranks crashed crashes crashing craters crates
craved craves craving crawled crawling crawls crayons crazes creaked creaking creaks creamed
creaming creams creased creases creasing created creates creating credited credits creeds creeks
creeping creeps crepes crests crews cribs crickets cries crimes cringed cringes cringing crinkled
crinkles crisper crispest critics croaked croaking croaks crocks crooks crooned crooning croons
cropped cropping crops crossed crosser crosses crossest crossing crouched crouches crowbars crowded
crowding crowds crowed crowing crowned crowning crowns crows cruised cruises cruising crumbled
crumbles crumbs crumpets crumpled crumples crunched crunches crushed crushes crushing crusts
crutches crying crypts crystals cubes cubs cuckoos cuddled cuddles cuddling cued cues cuffs cuing
cults cultures cupcakes cups curbed curbing curbs curdled curdles curdling curds cured cures curfews
curing curled curling curls currents curries curs cursed curses cursing cursors curtains curved
curves curving cushions cusps custards customs cutbacks cuter cutest cutlets cutouts cuts cutters
cutting cycled cycles cycling cymbals
dabbed dabbing dabbled dabbles dabbling dabs daddies dads daggers dairies daisies dales damaged
damages damaging dames dammed damming damped dampened dampens damper dampest damping damps dams
damsels danced dancers dances dancing dandies dangers dangled dangles dangling dared dares daring
darkened darkens darker darkest darned darning darns darted darting darts dashed dashes dashing
dated dates dating dawned dawning dawns days dazed dazes dazing dazzled dazzles dazzling dealers
dealing deals dearer dearest deaths debated debates debating debts decades decayed decaying decays
decided decides deciding decked decking decks declared declares declined declines decoded decodes
decoding decoys deeds deemed deeming deems deeper deepest defeated defeats defended defends defied
defies defined defines defining defying degrees delayed delaying delays deleted deletes deleting
delights delis delivers dells deluges delved delves delving demanded demands demons demos denied
denies dens denser densest dented denting dentists dents denying departed departs depended depends
deported deports depots depths derailed derails deserted deserts deserved deserves designed designs
desired desires desiring desks desserts destroys detailed details detected detects devices devils
devoured devours dialed dialing dials diamonds diaries diced dices dicing died dies diets differed
differs digested digests diggers digging digits digs dimes dimmed dimmer dimmest dimming dims dined
diners dines dinghies dingos dining dinners dipped dippers dipping dips directed directs dirtier
dirtiest discards discos discs dishes dishpans disks displays disposed disposes disturbs ditched
ditches ditching divas divers dives divided divides dividing diving docked docking docks doctors
dodged dodges dodging dodos dogs dollars dolls dolphins dolts domains domes donated donates donating
donkeys donned donning donors dons doodled doodles doodling doomed dooming dooms doormats doors
doorways dorms dosed doses dosing doted dotes doting dots dotted dotting doubled doubles doubling
doubted doubting doubts doughs doused douses dousing doves dozed dozens dozes dozing drafted
drafting drafts dragged dragging dragons drags drained draining drains drakes dramas draped drapes
draping drawers drawings drawled drawling drawls draws dreaded dreading dreads dreamed dreamers
dreaming dreams dredged dredges dredging drenched drenches dressed dressers dresses dressing
dribbled dribbles drier dries driest drifted drifting drifts drilled drilling drills drinking drinks
dripped dripping drips drivers drives driving drizzled drizzles droned drones droning drooled
drooling drools drooped drooping droops dropped dropping drops drowned drowning drowns drummed
drummers drumming drums dryers drying dubbed dubbing dubs ducked ducking ducks ducts dudes duds
dueled dueling duels duets dugouts dukes duller dullest dummies dumped dumping dumps dunces dunes
dungeons dunked dunking dunks duos duped dupes duping dustbins dusted dusters dusting dustpans dusts
duties duvets dwarfed dwarfing dwarfs dwelling dwells dyed dyeing dyes dying
eagles eardrums earfuls earlier earliest earlobes earls earmarks earmuffs earned earning earns
earplugs earrings ears earths earwigs eased easels eases easier easiest easing eaters eating eats
ebbed ebbing ebbs echoed echoes echoing eclipses edged edges edging edited editing editors edits
eels effects efforts eggcups egged egging eggs egrets eights elbows elders elected electing elects
elegies elks elms eloped elopes eloping eluded eludes eluding emailed emailing emails embers
embraced embraces emeralds emerged emerges emerging emperors empires employed employs emptied
empties emptying emus enabled enables enabling enacted enacting enacts enchants ended endgames
endings endowed endowing endows ends endured endures enduring enemies engaged engages engaging
engines enigmas enjoyed enjoying enjoys enlisted enlists ensued ensues ensuing ensured ensures
ensuring entered entering enters entries envied envies envoys envying epics epochs equaled equaling
equals eras erased erases erasing eroded erodes eroding erred erring errors errs erupted erupting
erupts escaped escapes escaping escorted escorts essays estates etched etches etching evaded evades
evading evenings events eves evicted evicting evicts evoked evokes evoking ewes exalted exalting
exalts examples exams exceeded exceeds excited excites exciting excused excuses excusing exerted
exerting exerts exhaled exhales exhaling exiled exiles exiling existed existing exists exits
expanded expands expected expects experts expired expires expiring explains exploded explodes
explored explores exported exports exposed exposes exposing extended extends extras eyeballs
eyebrows eyed eyeing eyelets eyelids eyes eyesores
fables fabrics faced faces facets facing factors facts faded fades fading fads failed failing fails
fainted fainter faintest fainting faints fairer fairest fairies fairs fairways faiths faked fakes
faking falcons falling falls faltered falters families fancies fanfares fangs fanned fanning fans
fares farmed farmers farming farms fashions fastened fastens faster fastest fates fathers fathomed
fathoms fatter fattest faucets faulted faulting faults favored favoring favors fawned fawning fawns
faxed faxes faxing fazed fazes fazing feared fearing fears feasted feasting feasts feathers feats
features feeders feeding feeds feelers feelings feels fees fellows fenced fences fencing fended
fenders fending fends fens ferns ferrets ferried ferries ferrying fetched fetches fetching feuds
fibers fibs fiddled fiddles fiddling fidgeted fidgets fielded fielding fields fiends fiercer
fiercest fifes fighters fighting fights figs figured figures figuring filed files filing filled
fillets fillies filling fills filmed filming films filtered filters finals finches finders finding
finds fined finer fines finest fingers fining finished finishes fins firearms fired fires firing
firmer firmest firs fished fishes fishing fishnets fists fits fitted fitter fittest fitting fives
fixed fixes fixing fizzed fizzes fizzing fizzled fizzles fizzling fjords flagged flagging flagons
flags flailed flailing flails flaked flakes flaking flamed flames flaming flanked flanking flanks
flannels flapped flapping flaps flared flares flaring flashed flashes flashing flasks flattens
flatters flattest flaunted flaunts flavors flaws fleas flecks fleeces fleeing flees fleets flexed
flexes flexing flicked flickers flicking flicks fliers flies flights flinched flinches flinging
flings flints flipped flippers flipping flips flirted flirting flirts flits flitted flitting floated
floating floats flocked flocking flocks floes flooded flooding floods floored flooring floors
flopped flopping flops flossed flosses flossing flours flouted flouting flouts flowed flowered
flowers flowing flows flues fluffed fluffing fluffs fluids flukes flurries flushed flushes flushing
flusters flutes flutters flyers flying foals foamed foaming foams focused focuses focusing foes
fogged fogging foghorns fogs foiled foiling foils folded folders folding folds folks follies
followed follows fonder fondest fonts foods fooled fooling fools foraged forages foraging forays
forced forces forcing forded fording fords forearms forests forged forges forging forgives forks
formats formed forming forms forts fortunes forums fossils fostered fosters fouled fouling fouls
founded founding founds fours fowls foxes foxholes foxtrots foyers framed frames framing frauds
frays freaks freckles freed freeing frees freeways freezers freezes freezing fresher freshest frets
fretted fretting friars fridges fried friends fries frills fringes frisked frisking frisks frocks
frogs fronds fronted fronting fronts frosted frosting frosts frothed frothing froths frowned
frowning frowns fruits frying fudged fudges fudging fueled fueling fuels fuller fullest fumbled
fumbles fumbling fumed fumes fuming funded funding funds funnels funnier funniest furrows furs fused
fuses fusing fussed fusses fussing futures
gables gadgets gagged gagging gags gained gaining gains gaits galas galaxies gales galleys gallons
galloped gallops gals gambits gambled gambles gambling gamers games ganders gangs gangways gannets
gaped gapes gaping gapped gapping gaps garages gardened gardens gargled gargles gargling garnets
garrets garters gases gashed gashes gashing gaskets gasped gasping gasps gates gateways gathered
gathers gauged gauges gauging gavels gawked gawking gawks gazebos gazed gazelles gazes gazing geared
gearing gears geckos gelled gelling gels gems genders generals genes genies genres gentler gentlest
gerbils germs gets getting geysers ghosts ghouls giants gibbons gifts giggled giggles giggling gigs
gills gingers gins giraffes girders girdles girls givers gives giving glaciers gladder gladdest
glades glanced glances glancing glands glared glares glaring glasses glazed glazes glazing gleamed
gleaming gleams gleaned gleaning gleans glens glided gliders glides gliding glinted glinting glints
glistens glitters gloated gloating gloats globes globs glories gloves glowed glowing glows glued
glues gluing gnats gnawed gnawing gnaws gnomes gnus goaded goading goads goals goats gobbled gobbles
gobbling goblets goblins gods godsons golfers gongs goons gophers gored gores gorged gorges gorging
gorillas goring gossiped gossips gouged gouges gouging gourds governed governs gowns grabbed
grabbing grabs graced graces gracing graded grades grading grafted grafting grafts grails grains
grams grander grandest grandmas grandpas granted granting grants grapes graphs grappled grapples
grasped grasping grasps grasses grated graters grates grating graver graves gravest grazed grazes
grazing greased greases greasing greater greatest greener greenest greens greeted greeting greets
grids grieved grieves grieving grilled grilling grills grimmer grimmest grinders grinding grinds
grinned grinning grins griped gripes griping gripped gripping grips grits groaned groaning groans
grocers groomed grooming grooms grooves grosser grossest grottos grounds grouped grouping groups
grouses groves growers growing growled growling growls grows growths grubs grudged grudges grudging
grumbled grumbles grunted grunting grunts guarded guarding guards guessed guesses guessing guests
guided guides guiding guilds guises guitars gulches gulfs gullies gulls gulped gulping gulps
gumballs gumdrops gummed gumming gums guns guppies gurus gushed gushes gushing gusts guts gutted
gutters gutting guys guzzled guzzles guzzling gyms
habits hacked hacking hacks haggled haggles haggling hags hailed hailing hails haircuts hairnets
hairpins hairs halls hallways halos halted halting halts hamlets hammered hammers hammocks hampered
hampers hams hamsters handbags handed handfuls handing handled handles handling handouts hands
handsaws handsets hangars hangers hanging hangouts hangs happened happens happier happiest harbors
hardened hardens harder hardest hares harmed harming harms harped harping harps harsher harshest
harts harvests hastened hastens hatbands hatboxes hatched hatches hatchets hatching hated hates
hating hatpins hats hatters hauled hauling hauls haunted haunting haunts havens hawks hazards hazels
hazier haziest headed headers headings heads headsets healed healers healing heals heaped heaping
heaps hearing hears hearths hearts heated heaters heaths heating heats heaved heavens heaves heavier
heaviest heaving hedged hedges hedging heeded heeding heeds heels heights heirs helmets helms helped
helpers helpings helps hemmed hemming hems hens heralds herbs herded herding herds hermits herons
herrings hexes hiccups hides hiding higher highest highways hiked hikers hikes hiking hills hilltops
hindered hinders hinds hinged hinges hinging hinted hinting hints hippos hips hired hires hiring
hissed hisses hissing hitched hitches hitching hits hitting hives hoarded hoarding hoards hoaxes
hobbies hobbled hobbles hobbling hobs hoes hogs hoisted hoisting hoists holders holding holds holes
holidays hollies hollows homes honed hones honeys honing honked honking honks honored honoring
honors hooded hooding hoods hooked hooking hooks hoops hooted hooting hoots hoped hopes hoping
hopped hopping hops hordes hornets horns horses hosed hoses hosing hosted hostels hosting hosts
hotbeds hotdogs hotels hotlines hotpots hotshots hotter hottest hounded hounding hounds hours housed
houses housing hovels hovered hovering hovers howled howling howls hubcaps hubs huddled huddles
huddling hues huffed huffing huffs huger hugest hugged hugging hugs hulks hulls humans humbler
humblest hummed humming humps hums hunches hunks hunted hunters hunting hunts hurdled hurdles
hurdling hurled hurling hurls hurried hurries hurrying hurting hurtled hurtles hurtling hurts
husbands hushed hushes hushing huskies husks hustled hustles hustling hutches huts hyenas hymns
icebergs iceboxes icecaps iced ices icicles icier iciest icings icons ideas idioms idled idles
idling idols igloos ignited ignites igniting ignored ignores ignoring images imagined imagines
impacts impaired impairs imparted imparts implied implies implying imported imports imposed imposes
imposing improved improves imps inched inches inching included includes incomes indented indents
indexes induced induces inducing infants infected infects informed informs inhaled inhales inhaling
injured injures injuring inked inking inkpots inks inkwells inlets inmates inns inputs insects
inserted inserts insides insights insisted insists insoles inspects inspired inspires installs
instants insteps insulted insults intakes intended intends invented invents invested invests invited
invites inviting ions irises irked irking irks ironed irons islands isles issued issues issuing
itched itches itching items ivies ivories
jabbed jabbing jabs jackals jackets jackpots jacks jaguars jailed jailing jails jambs jammed jamming
jams jangled jangles jangling jarred jarring jars jaunts jawbones jaws jays jeeps jeered jeering
jeers jellies jerseys jested jesters jesting jests jets jetted jetties jetting jewels jiggled
jiggles jiggling jigs jigsaws jilted jilting jilts jingled jingles jingling jinxed jinxes jinxing
jobs jockeys jogged joggers jogging jogs joined joiners joining joins joints joked jokers jokes
joking jolted jolting jolts jostled jostles jostling jots jotted jotting journals journeys jousted
jousting jousts joyrides joys judged judges judging juggled juggles juggling jugs juices jumbled
jumbles jumbling jumped jumpers jumping jumps jungles juniors juries jurors
kayaks kazoos kebabs keels keener keenest keepers keeping keeps kegs kennels kernels kettles keyed
keyholes keying keynotes keypads keys keywords kicked kickers kicking kicks kidded kidding kidneys
kids killed killers killing kills kilns kilts kinder kindest kindled kindles kindling kingdoms
kingpins kings kinks kinships kiosks kippers kissed kisses kissing kitchens kites kits kittens
kitties kiwis knacks knaves kneaded kneading kneads kneecaps kneeling kneels knees knights knits
knitted knitting knobs knocked knocking knocks knolls knots knotted knotting knowing knows knuckles
koalas
labeled labeling labels labored laboring labors labs laced laces lacing lacked lacking lacks ladders
ladies ladled ladles ladling lads ladybugs lagers lagged lagging lagoons lags lairs lakes lambs
laments lamps lances landed landing lands lanes lanterns lapdogs lapels lapped lapping laps lapsed
lapses lapsing laptops larches larders larger largest larks lasers lashed lashes lashing lasses
lassos lasted lasts latched latches latching latest lathes laughed laughing laughs launched launches
lawns laws lawsuits lawyers layers laying layouts lays lazed lazes lazier laziest lazing leached
leaches leaching leaders leading leads leafed leafing leaflets leafs leagues leaked leaking leaks
leaned leaner leanest leaning leans leaped leaping leaps learned learning learns leas leased leases
leashes leasing leaving ledgers ledges leeches leeks leered leering leers legends legions legs
lemons lemurs lenders lending lends lengths lenses lentils leopards lessened lessens lessons lets
letters letting lettuces leveled leveling levels levers liars licked licking licks lids lied lies
lifted lifting lifts lighted lighter lightest lighting lights liked likes liking lilacs lilies limbs
limes limiting limits limped limping limps lined linens liners lines lineups lingered lingers
linings linked linking links lions lips liquids lisped lisping lisps listed listened listens listing
lists litanies littered litters lived livers lives living lizards llamas loaded loading loads
loafers loaned loaning loans lobbies lobes lobsters locals lochs locked lockers lockets locking
lockouts locks locusts lodged lodgers lodges lodging lofts logbooks logged loggers logging logjams
logos logs loins lolled lolling lolls longed longer longest longing longs looked looking lookouts
looks loomed looming looms loons looped looping loops loosened loosens looser loosest looted looting
loots loped lopes loping lopped lopping lops lords losers loses losing losses lotions lots lotuses
louder loudest lounged lounges lounging louts loved lovers loves loving lowered lowering lowers
lowest lowlands luckier luckiest lugged lugging lugs lulled lulling lulls lumbered lumbers lumped
lumping lumps lunched lunches lunching lunged lunges lunging lungs lurched lurches lurching lured
lures luring lurked lurking lurks lutes lying lyres lyrics
macaws maces machines madams madder maddest magnets magpies maidens maids mailbags mailed mailing
mails majors makers makes making males mallets malls malts mammals mammoths managed manages managing
manes mangled mangles mangling mangos manholes manned manners manning manors mans mansions mantles
manuals maples mapped mapping maps marbles marched marches marching mares margins marked markers
markets marking marks marmots marred married marries marring marrows marrying mars marshes martins
marts mascots mashed mashes mashing masked masking masks masons masses mastered masters masts
matched matches matching mated mates mating mats matted mattered matters matting maws mayors
maypoles mazes meadows meals meaner meanest meanings means measured measures meats medals meddled
meddles meddling medics medleys meeker meekest meetings meets melded melding melds mellowed mellows
melodies melons melted melting melts members memories memos menaces mended mending mends mentions
mentors menus meowed meowing meows merged merges merging merited meriting merits meshed meshes
meshing messages messed messes messing metals meteors meters methods mewed mewing mews milder
mildest miles milked milking milks milled milling millions mills mimed mimes mimics miming minced
minces mincing minded minding minds mined minerals miners mines mingled mingles mingling mining
minks minnows minors minted minting mints minutes miracles mirrored mirrors misers misfits mishaps
missed misses missions mistakes misted misting mists mites mittens mitts mixed mixers mixes mixing
mixtures moaned moaning moans moats mobbed mobbing mobs mocked mocking mocks modeled modeling models
modes modules molars moles moments moms monarchs monkeys monks monsters months moods mooed mooing
moons moored mooring moors moos moped mopes moping mopped mopping mops morals mornings morphs
morsels mortals mortars mosaics mosses motels mothers moths motifs motions motives motors mottos
mounds mounted mounting mounts mourned mourning mourns mouthed mouthing mouths moved movers moves
movies moving mowed mowers mowing mows muddled muddles muddling mudflats muffins muffled muffles
muffling mugged mugging mugs mules mulled mulling mulls mumbled mumbles mumbling mummies mums
munched munches munching murals murmured murmurs muscles mused muses museums musing muskets muskrats
mussels mustangs mustards mustered musters muted mutes muting muttered mutters mutts muzzled muzzles
muzzling myths
nabbed nabbing nabs nagged nagging nags nailed nailing nails named names naming nannies napes
napkins napped naps narrowed narrower narrows nations natures navies neared nearer nearest nearing
nears neater neatest necks neckties nectars needed needing needled needles needling needs nephews
nerds nerves nested nesting nestled nestles nestling nests netballs nets netted netting nettles
networks newer newest newts nibbled nibbles nibbling nibs nicer nicest niches nicked nickels nicking
nicks nieces nights nines ninjas nipped nipping nips nits nobler noblest nodded nodding nodes nods
noises nomads noodles nooks nooses norms nosed noses nosing notched notches notching noted notepads
notes noticed notices noticing noting notions nouns novels nozzles nudged nudges nudging nuggets
numbered numbers nuns nursed nurses nursing nutmegs nuts nuzzled nuzzles nuzzling nymphs
oafs oaks oars oatcakes oaths oats obeyed obeying obeys objected objects oboes observed observes
obtained obtains oceans ocelots octaves oddballs odder oddest odes odors offended offends offered
offering offers officers offices offsets ogled ogles ogling ogres oilcans oiled oiling oils oldest
olives omelets omens onions onsets oozed oozes oozing opals opened openings opens operas opinions
opposed opposes opposing opted opting options opts oracles oranges orbits orbs orcas orchards
orchids ordered ordering orders ores organs origins orphans ospreys otters ounces outbacks outcasts
outcomes outcries outcrops outfits outings outlaws outlays outlets outlines outlooks outposts
outputs outsets outsides ovals ovens overalls overlaps owed owes owing owls owned owners owning owns
oysters
paced paces pacing packages packed packers packets packing packs pacts padded padding paddled
paddles paddling padlocks pads pageants paged pagers pages paging pails pains painted painters
painting paints paired pairing pairs palaces palates paled paler pales palest paling pallets palmed
palming palms pals pampered pampers pancakes pandas panels panes pangs panned panning pans pansies
panted panthers panting pantries papayas papers paraded parades parading parasols parcels parched
parches parching pardoned pardons pared parents pares paring parishes parkas parked parks parlors
parried parries parrots parrying parsed parses parsing parsnips parsons parted parties parting
partners parts passages passed passes passing passions passkeys pasted pastels pastes pastimes
pasting pastors pastries pastures patched patches patching patents paths pathways patients patios
patrols patrons pats patted pattered patterns patters patties patting paused pauses pausing paved
paves paving pawed pawing pawned pawning pawns paws paydays payers paying payloads payments payoffs
payrolls pays peaches peacocks peaked peaking peaks pealed pealing peals peanuts pearls pears peas
peasants pebbles pecans pecked pecking pecks pedaled pedaling pedals peddled peddles peddling peeked
peeking peeks peeled peeling peels peeped peeping peeps peered peering peers pegged pegging pegs
pelicans pellets pelted pelting pelts pencils pendants penguins pennants penned pennies penning pens
peppered peppers perched perches perching performs perfumes perils periods perished perishes perked
perking perks permits persons pestered pesters pests petals pets petted petting pews phases phoned
phones phoning photos phrases pianos picked pickets picking pickled pickles pickling picks picnics
pictures pieced pieces piecing pierced pierces piercing piers pies pigeons piglets pigments pigpens
pigs pigsties pigtails pikes piled piles pilgrims piling pillars pillows pills piloted piloting
pilots pimples pinballs pinched pinches pinching pined pines pinged pinging pings pinheads pinholes
pining pinned pinning pins pints piped pipers pipes piping pips pirates pistols pistons pitas
pitched pitchers pitches pitching pitfalls pitied pities pits pitted pitting pitying pivoted
pivoting pivots pixels pixies pizzas placed places placing plaids plainer plainest plains plaited
plaiting plaits planes planets planks planned planning plans planted planters planting plants
plaques plasters plates platoons platters played players playing playpens plays plazas pleaded
pleading pleads pleas pleated pleating pleats pledged pledges pledging plied plies plodded plodding
plods plopped plopping plops plots plotted plotting plovers plows ploys plucked plucking plucks
plugged plugging plugs plumbed plumbers plumbing plumbs plumes plumper plumpest plums plunders
plunged plunges plunging plying poached poaches poaching pocketed pockets pods poems poets pointed
pointing points poised poises poising poisons poked pokes poking poles polished polishes polkas
polled polling polls pondered ponders ponds ponies pooches poodles pooled pooling pools poorer
poorest popes popguns popped poppies popping pops porches pored pores poring portals porters
portions ports posed posers poses posing posted posters posting posts postures potholes potions pots
potted potters potting pouches pounced pounces pouncing pounded pounding pounds poured pouring pours
pouted pouting pouts powdered powders powered powering powers praised praises praising pranced
prances prancing pranked pranking pranks prawns prayed prayers praying prays preached preaches
preened preening preens prepared prepares presents presided presides pressed presses pressing
pretends pretzels prevents preyed preying preys priced prices pricing pricked pricking pricks prides
pried pries primed primes priming princes printed printers printing prints priors prisms prisons
prizes probed probes probing problems prodded prodding prods produced produces products profits
programs projects promised promises prompted prompts proms prongs proofs proposed proposes propped
propping props pros protects protests prouder proudest proved proves provided provides proving
prowled prowling prowls prows pruned prunes pruning prying pubs puckered puckers pucks puddings
puddles puffed puffing puffins puffs pugs pulled pulleys pulling pulls pulpits pulsed pulses pulsing
pumas pumped pumping pumpkins pumps punched punches punching punished punishes puns punted punting
punts pupils puppets puppies pups purer purest purged purges purging purposes purred purring purrs
purses pursued pursues pursuing pushed pushes pushing puts putting puzzled puzzles puzzling pylons
pyramids pyres pythons
quacked quacking quacks quails quaked quakes quaking quarries quarters quarts quashed quashes
quashing queens quelled quelling quells quenched quenches queried queries querying quests queued
queues queuing quiches quicker quickest quieter quietest quills quilted quilting quilts quinces
quipped quipping quips quirks quivered quivers quotas quoted quotes quoting
rabbits raccoons raced racers races racked rackets racking racks radars radios radishes raffles
rafters rafts raged rages raging rags raided raiding raids rails railways rainbows rained raining
rains raised raises raising raisins raked rakes raking rallied rallies rallying rambled rambles
rambling rammed ramming rampages ramparts ramps rams ranches ranged rangers ranges ranging ranked
ranking ranks ransoms ranted ranting rants rapiers rapped rapping raps raptors rarer rarest rascals
rasped rasping rasps rated rates rating rations ratios rats rattled rattles rattling raved ravens
raves ravines raving rawer rawest rays razed razes razing razors reached reaches reaching reacted
reacting reacts readers readings reads realms reams reaped reapers reaping reaps reared rearing
rears reasoned reasons rebels recalled recalls receded recedes receding receipts received receives
recesses recipes recited recites reciting reckoned reckons recoiled recoils recorded records
recovers redder reddest redheads reduced reduces reducing redwoods reeds reefs reeked reeking reeks
reeled reeling reels refilled refills refined refines refining reflects reformed reforms refs
refuges refunded refunds refused refuses refusing regained regains regarded regards regions regrets
reigned reigning reigns reined reining reins rejected rejects related relates relating relaxed
relaxes relaxing relayed relaying relays released releases relented relents relics relied reliefs
relies relished relishes relying remained remains remarked remarks remedies reminded reminds removed
removes removing rendered renders renewed renewing renews rentals rented renting rents repaired
repairs repaying repays repeated repeats replaced replaces replied replies replying reported reports
reptiles requests required requires rescued rescues rescuing resented resents reserved reserves
resided resides residing resigned resigns resisted resists resolved resolves resorted resorts
respects rested resting restored restores rests resulted results resumed resumes resuming retailed
retails retained retains retired retires retiring retorted retorts retreats returned returns
revealed reveals reversed reverses reviewed reviews revised revises revising revived revives
reviving revolted revolts rewarded rewards rewinds rhinos rhymed rhymes rhyming ribbed ribbing
ribbons ribs richer richest ridding riddles riders rides ridges riding rids rifles rifts rigged
rigging rights rigs riled riles riling rims rinds ringers ringing ringlets rings rinks rinsed rinses
rinsing rioted rioting riots ripened ripening ripens riper ripest ripped ripping rippled ripples
rippling rips risers rises rising risked risking risks rites rituals rivaled rivaling rivals rivers
riveted riveting rivets roaches roads roadways roamed roaming roams roared roaring roars roasted
roasting roasts robbed robbers robbing robes robins robots robs rocked rocketed rockets rocking
rocks rodents rodeos rods roes rogues roles rolled rollers rolling rolls romped romping romps roofed
roofing roofs rooftops rookies rooks rooms roosted roosters roosting roosts rooted rooting roots
roped ropes roping rosebuds roses rosier rosiest rosters rotated rotates rotating rotors rots rotted
rotting rougher roughest rounded rounder roundest rounding rounds roused rouses rousing routed
routers routes routing routs roved rovers roves roving rowboats rowed rowers rowing rows rubbed
rubbers rubbing rubies rubs rudders ruder rudest rued rues ruffled ruffles ruffling ruffs rugs
ruined ruing ruining ruins ruled rulers rules ruling rumbled rumbles rumbling rumors rumps rums
runaways runes rungs runners running runs runts runways ruses rushed rushes rushing rusted rusting
rustled rustles rustling rusts ruts
sabers sachets sacked sacking sacks sadder saddest saddled saddles saddling safer safest sagas sages
sagged sagging sags sailed sailing sailors sails saints sakes salads sales salmons salons salted
salting salts saluted salutes saluting salved salves salving sampled samples sampling sandals
sandbags sandbars sanded sanding sandpits sands saner sanest saplings sapped sapping saps sardines
saris sashes satchels saucers sauces saunas sausages savages saved savers saves saving savored
savoring savors sawed sawing sawmills saws saying says scabs scalded scalding scalds scaled scales
scaling scallops scalps scampers scamps scams scanned scanning scans scarabs scared scares scarfs
scaring scarred scarring scars scatters scenes scented scenting scents schemes scholars schools
sciences scoffed scoffing scoffs scolded scolding scolds scones scooped scooping scoops scooted
scooters scooting scoots scopes scorched scorches scored scores scoring scorned scorning scorns
scoured scouring scours scouted scouting scouts scowled scowling scowls scrammed scrams scraped
scrapes scraping scrapped scraps scrawled scrawls screamed screams screened screens screwed screwing
screws scribes scripts scrolled scrolls scrubbed scrubs scuffed scuffing scuffs seabeds seabirds
seafoods seagulls sealed sealing seals seams seaports searched searches seared searing sears seas
seasides seasoned seasons seated seating seats seaweeds secrets sections sectors sects secured
secures securing sedans seeded seeding seeds seeing seekers seeking seeks seemed seeming seems
seeped seeping seeps seers sees seesaws seized seizes seizing selected selects sellers selling sells
senders sending sends seniors sensed senses sensing sensors sentries sequels sequins serfs serifs
sermons serpents servants served servers serves services serving sessions setbacks sets setters
settings settled settlers settles settling sevens severed severing severs sewed sewers sewing sews
shacks shaded shades shading shadowed shadows shafts shakers shakes shaking shamed shames shaming
shampoos shams shanks shanties shaped shapes shaping shards shared shares sharing sharks sharper
sharpest shatters shaved shaves shaving shawls sheared shearing shears shedding sheds sheets shelled
shelling shells shelters sheriffs shields shifted shifting shifts shimmers shines shining shins
shipped shipping ships shires shirked shirking shirks shirts shivered shivers shoals shocked
shocking shocks shoes shooting shoots shopped shoppers shopping shops shores shorter shortest
shouted shouting shouts shoved shoveled shovels shoves shoving showed showered showers showing shows
shredded shreds shrews shrieked shrieks shrimps shrines shrinks shrouds shrubs shrugged shrugs
shudders shuffled shuffles shunned shunning shuns shunted shunting shunts shuts shutters shutting
shuttles shyer shyest sicker sickest sickles sidecars sided sides siding sieges sieves sifted
sifting sifts sighed sighing sighs sighted sighting sights signaled signals signed signing signs
sillier silliest sills silos simmered simmers simpler simplest singed singeing singers singes
singing sings sinkers sinking sinks sinned sinners sinning sins siphons sipped sipping sips sirens
sires sirs sisters sites sits sitting sized sizes sizing sizzled sizzles sizzling skated skaters
skates skating skeins sketched sketches skewers skidded skidding skids skied skiers skies skiffs
skiing skillets skills skimmed skimming skims skinned skinning skins skipped skippers skipping skips
skirted skirting skirts skis skits skulked skulking skulks skulls skunks skylarks skylines slabs
slammed slamming slams slanted slanting slants slapped slapping slaps slashed slashes slashing
slates slats slaying slays sleds sleeker sleekest sleepers sleeping sleeps sleeves sleighs sliced
slices slicing slicker slickest sliders slides sliding slimmer slimmest slinging slings slinking
slinks slipped slippers slipping slips slithers slits slitting slivers slogans sloops sloped slopes
sloping slopped slopping slops sloshed sloshes sloshing sloths slots slotted slotting slouched
slouches slowed slower slowest slowing slows slugs slumbers slumped slumping slumps slums slurped
slurping slurps slurred slurring slurs slyer slyest smacked smacking smacks smaller smallest smarted
smarter smartest smarting smarts smashed smashes smashing smeared smearing smears smelled smelling
smells smelted smelting smelts smiled smiles smiling smirked smirking smirks smiths smocks smogs
smoked smokes smoking smoothed smoother smooths smothers smudged smudges smudging snacked snacking
snacks snagged snagging snags snails snaked snakes snaking snapped snappers snapping snaps snared
snares snaring snarled snarling snarls snatched snatches sneaked sneakers sneaking sneaks sneered
sneering sneers sneezed sneezes sneezing sniffed sniffing sniffs sniped snipes sniping snipped
snippets snipping snips snobs snooped snooping snoops snoozed snoozes snoozing snored snores snoring
snorted snorting snorts snouts snowed snowing snows snubbed snubbing snubs snuffed snuffing snuffs
snuggled snuggles soaked soaking soaks soaps soared soaring soars sobbed sobbing sobs sockets socks
sodas sods sofas softened softens softer softest soiled soiling soils soldiers soles solos solved
solves solving songs sonnets sons sooner soonest soothed soothes soothing sorbets sorer sorest
sorrows sorted sorting sorts souls sounded sounding sounds soups sources soured sourer sourest
souring sours sowed sowing sows soybeans spaced spaces spacing spades spanned spanning spans spared
spares sparing sparked sparking sparkled sparkles sparks sparred sparring sparrows spars spas
spawned spawning spawns speakers speaking speaks speared spearing spears specks speeches speeding
speeds spelled spelling spells spending spends spewed spewing spews spheres spiced spices spicing
spiders spied spies spiked spikes spiking spilled spilling spills spindles spines spinets spinners
spinning spins spirals spires spirits spits spitting splashed splashes spliced splices splicing
splints splits spoiled spoiling spoils spokes sponges sponsors spoofs spooks spools spooned spooning
spoons spores sported sporting sports spots spotted spotting spouses spouted spouting spouts
sprained sprains sprats sprawled sprawls sprayed spraying sprays spreads sprees sprigs springs
sprinted sprints sprites sprouted sprouts spruces spuds spurned spurning spurns spurred spurring
spurs spurted spurting spurts spying squads squalls squares squashed squashes squats squatted
squawked squawks squeaked squeaks squealed squeals squeezed squeezes squids squinted squints squires
squirmed squirms squirted squirts stables stacked stacking stacks staffed staffing staffs staged
stages staggers staging stags stained staining stains stairs staked stakes staking staler stalest
stalked stalking stalks stalled stalling stalls stammers stamped stamping stamps standing stands
stanzas staples stared stares staring starred starring stars started starters starting startled
startles starts starved starves starving stashed stashes stashing stated states stating stations
statues staves steaks stealing steals steamed steamers steaming steams steeds steels steeped steeper
steepest steeping steeples steeps steered steering steers stemmed stemming stems stenches stepped
stepping steps stereos sterner sternest stewed stewing stews stickers sticking sticks sties stiffer
stiffest stifled stifles stifling stiles stilled stilling stills stilts stingers stinging stings
stinking stinks stints stirred stirring stirrups stirs stitched stitches stoats stocked stocking
stocks stoked stokes stoking stoles stomachs stomped stomping stomps stones stools stooped stooping
stoops stopgaps stopped stoppers stopping stops stored stores stories storing storks stormed
storming storms stouter stoutest stoves stowed stowing stows strained strains stranded strands
strapped straps straws strayed straying strays streamed streams streets stressed stresses stricter
strides striding strikes striking strings stripes stripped strips strives striving stroked strokes
stroking strolled strolls stronger strummed strums struts strutted stubbed stubbing stubs students
studied studies studios studs studying stuffed stuffing stuffs stumbled stumbles stumped stumping
stumps stunned stunning stuns stunted stunting stunts styled styles styling subjects subs subsided
subsides subways sucked sucking sucks sued sues suffered suffers sugars suggests suing suited suites
suiting suitors suits sulked sulking sulks sultans summed summers summing summits summoned summons
sums sunbeams sunburns sundaes sundials sundowns sunhats sunlamps sunned sunning sunrises sunroofs
suns sunsets sunspots suntans supped suppers supping supplied supplies supports supposed supposes
sups surfaces surfed surfers surfing surfs surged surgeons surges surging surnames surveyed surveys
suspects swabbed swabbing swabs swains swallows swamped swamping swamps swans swapped swapping swaps
swarmed swarming swarms swaths swats swatted swatting swayed swaying sways swearing swears sweaters
sweating sweats sweeping sweeps sweeter sweetest swelled swelling swells swerved swerves swerving
swifter swiftest swilled swilling swills swimmers swimming swims swinging swings swiped swipes
swiping swirled swirling swirls swished swishes swishing switched switches swooned swooning swoons
swooped swooping swoops swords symbols syrups systems
tabbies tables tablets tabs tacked tacking tackled tackles tackling tacks tacos tadpoles tads tagged
tagging tags tailed tailing tailors tails tainted tainting taints takes taking talents tales talked
talkers talking talks taller tallest tallied tallies tallying talons tamed tamer tames tamest taming
tampered tampers tandems tangents tangled tangles tangling tangs tankards tankers tanks tanned
tanning tans taped tapered tapering tapers tapes taping tapirs tapped tapping taps targets tarns
tarps tarred tarring tars tarts tasks tassels tasted tastes tasting taunted taunting taunts taverns
taxed taxes taxing taxis teacakes teachers teaches teaching teacups teals teamed teaming teams
teapots tearing tearooms tears teas teased teases teasing teatimes teemed teeming teems teens tees
tellers telling tells tempered tempers tempests temples tempted tempting tempts tenants tended
tending tendons tends tenors tens tensed tenser tenses tensest tensing tents terms terns terraces
terriers terrors tested testers testing tests tethered tethers texted texting texts textures thanked
thanking thanks thawed thawing thaws theaters themes theories thicker thickest thickets thighs
thimbles things thinkers thinking thinks thinner thinnest thirds thistles thorns thoughts thrashed
thrashes threaded threads threats thrilled thrills thrived thrives thriving throats throbbed throbs
thrones thronged throngs throwing throws thrushes thrusts thudded thudding thuds thumbs thumped
thumping thumps thunders tiaras ticked tickets ticking tickled tickles tickling ticks tics tides
tidied tidier tidies tidiest tidying tied tiers ties tigers tighter tightest tiled tiles tiling
tills tilted tilting tilts timbers timed timers times timing tines tinged tinges tinging tingled
tingles tingling tinier tiniest tinkered tinkers tinkled tinkles tinkling tinned tinning tins tinted
tinting tints tipped tipping tips tiptoed tiptoes tired tires tiring tissues titles toads toasted
toasters toasting toasts toddled toddlers toddles toddling toenails toes toffees togas toiled
toiling toils tokens tolled tolling tolls tombs tomcats tomes toned tones tongues tonics toning tons
tonsils toolkits tools tooted tooting toots topcoats topics topknots topped topping toppled topples
toppling tops topsails topsoils torches torrents torsos tossed tosses tossing totaled totaling
totals toted totems totes toting tots tottered totters touched touches touching tougher toughest
toured touring tourists tours touted touting touts towed towels towered towering towers towing towns
towpaths tows toxins toyed toying toys traced traces tracing tracked tracking tracks tractors tracts
traded traders trades trading trailed trailers trailing trails trained trainers training trains
traits tramped tramping trampled tramples tramps trams trapped trapping traps traveled travels
trawled trawling trawls trays treading treads treated treaties treating treats trees treetops
trekked trekking treks trembled trembles tremors trenches trends trials tribes tributes tricked
tricking trickled trickles tricks tried tries trifles trilled trilling trills trimmed trimmer
trimmest trimming trims trinkets trios triplets tripped tripping trips trolleys trolls trooped
troopers trooping troops trophies trots trotted trotting troubled troubles troughs troves trowels
truces trucks trudged trudges trudging truer truest truffles trumped trumpets trumping trumps trunks
trusted trusting trusts truths trying tubas tubers tubes tubs tucked tucking tucks tufts tugboats
tugged tugging tugs tulips tumbled tumbles tumbling tunas tuned tuners tunes tunics tuning tunnels
turbans turkeys turned turning turnips turnouts turns turrets turtles tusks tutored tutoring tutors
tutus tweaked tweaking tweaks tweeds tweeted tweeting tweets twigs twined twines twining twinkled
twinkles twins twirled twirling twirls twisted twisters twisting twists twitched twitches twitters
twos tycoons tying typed types typhoons typing tyrants
uglier ugliest umpires uncles uncovers unfolded unfolds unhooked unhooks unicorns unified unifies
uniforms unifying unions united unites uniting units unloaded unloads unlocked unlocks unpacked
unpacks unpined unpining unpins unpluged unplugs unrolled unrolls untied unties untying unveiled
unveils unwinds unwraped unwraps unziped unziping unzips updated updates updating upgrades upholds
uplands uproars uprooted uproots upshots upstarts urchins urged urges urging urns used users uses
ushered ushering ushers using uttered uttering utters
vacuums vales valets valleys valued values valuing valves vampires vandals vanes vanished vanishes
vans varied varies varying vases vaster vastest vats vaulted vaulting vaults veered veering veers
vehicles veiled veiling veils veins vendors vented venting vents ventured ventures verbs verdicts
verges verses versions vessels vests vets vetted vetting vexed vexes vexing vials vibes vicars vices
victims victors videos vied vies viewed viewers viewing views vigils villages villains villas vines
vintages violas violets violins vipers viruses visas visions visited visiting visitors visits visors
vistas vixens voiced voices voicing voids voles volleys volts volumes voted votes voting vouched
vouches vouching vowed vowels vowing vows voyages vultures vying
waddled waddles waddling waded waders wades wading wads wafers waffles wafted wafting wafts waged
wagered wagering wagers wages wagged wagging waging wagons wags wagtails waifs wailed wailing wails
waists waited waiters waiting waits waived waives waiving waked wakened wakening wakens wakes waking
walked walkers walking walks walkways walled wallets walling wallowed wallows walls walnuts walruses
waltzed waltzes waltzing wandered wanders wands waned wanes waning wanted wanting wants warbled
warblers warbles warbling warded wardens warding wards wares warheads warlocks warlords warmed
warmer warmest warming warms warned warnings warns warpaths warped warping warps warrants warrens
warriors wars warships warthogs warts washed washers washes washing washtubs wasps wasted wastes
wasting watched watches watching watered watering waters watts waved wavered wavering wavers waves
waving waxed waxes waxing ways waysides weakened weakens weaker weakest weaned weaning weans weapons
wears weasels weathers weavers weaves weaving webbed webbing webcams webs websites wedded weddings
wedged wedges wedging weds weeded weeding weeds weekdays weekends weeks weeping weeps weighed
weighing weighs weights weirs welcomes welded welding welds wells welts wetlands wets wetted wetter
wettest wetting whacked whacking whacks whales wharfs wheeled wheeling wheels wheezed wheezes
wheezing whelks whiffs whims whined whines whining whipped whippets whipping whips whirled whirling
whirls whisked whiskers whisking whisks whispers whistled whistles whitened whitens whiter whitest
wickets wicks widened widening widens wider widest widgets widows widths wielded wielding wields
wiggled wiggles wiggling wigs wigwams wildcats wilder wildest willed willows wills wilted wilting
wilts wimps winced winces winched winches winching wincing windbags winding windows winds wines
wings wingtips winked winking winks winners winning wins winters wiped wipes wiping wired wires
wiretaps wiring wiser wisest wished wishes wishing wisps witches withered withers wits wizards
wobbled wobbles wobbling woks wombats wondered wonders woodcuts woods words workdays worked workers
working workouts works worlds wormed worming worms worried worries worrying wounded wounding wounds
wowed wowing wows wrapped wrappers wrapping wraps wreaked wreaking wreaks wreaths wrecked wrecking
wrecks wrenched wrenches wrens wrested wresting wrestled wrestles wrests wriggled wriggles wringing
wrings wrinkled wrinkles wrists writers writes writing wrongs
yachts yaks yams yanked yanking yanks yapped yapping yaps yards yarns yawned yawning yawns yearned
yearning yearns years yeasts yelled yelling yells yelped yelping yelps yetis yews yielded yielding
yields yodeled yodeling yodels yogurts yokes yolks younger youngest youths
zapped zapping zaps zebras zeros zipped zippers zipping zips zoned zones zoning zoomed zooming zooms
zoos
