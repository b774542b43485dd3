abbeys abbots abided abides abiding abounded abounds absences absorbed absorbs abused abuses abusing
accents accepted accepts accessed accesses accorded accords accosted accosts accounts accused
accuses accusing aces ached aches achieved achieves aching acids acorns acquired acquires acres
acrobats acted acting actions actors acts adapted adapting adapts added adders adding adds adhered
adheres adhering adjoined adjoins adjusted adjusts admired admires admiring admits admitted adopted
adopting adopts adored adores adoring adorned adorning adorns adults adverts advised advises
advising affairs affected affects affirmed affirms afforded affords aged agencies agendas agents
ages aging agreed agreeing agrees aided aides aiding aids ailed ailing ails aimed aiming aims aired
airing airlines airlocks airports airs airships airways aisles alarmed alarming alarms albums
alcoves alerted alerting alerts ales aliases alibis aliens aligned aligning aligns alleged alleges
alleging alleys allies allowed allowing allows alloys alluded alludes alluding almonds alpacas
altars altered altering alters altos amassed amasses amassing amateurs amazed amazes ambled ambles
ambling amended amending amends amounted amounts amps amulets amused amuses amusing anagrams
analysts anchored anchors angels angered angering angers angled angles angling angrier angriest
animals ankles annoyed annoying annoys anointed anoints answered answers antennas anthems anthills
antiques antlers ants anvils apes apexes appealed appeals appeared appears appended appends apples
applied applies applying apprised apprises apps apricots aprons arbors arcades arced arched archers
arches arching archways arcing arcs areas arenas argued argues arguing arias arises arising arks
armadas armbands armed armfuls armies arming armories armpits armrests arms aromas arranged arranges
arrayed arraying arrays arrested arrests arrivals arrived arrives arriving arrows articles artists
arts artworks ascended ascends ashes asked asking asks aspects aspens aspired aspires aspiring
assailed assails assaults assented assents asserted asserts assessed assesses assets assigned
assigns assisted assists assumed assumes assuming assured assures assuring asters asylums athletes
atlases atoms attached attaches attacked attacks attained attains attempts attended attends attested
attests attics attracts auctions auditors auks aunts auras authors autos autumns avenues averted
averting averts avocados avoided avoiding avoids awaited awaiting awaits awakened awakens awakes
awaking awarded awarding awards awls awnings axed axes axing axles
babbled babbles babbling babes babies baboons backed backing backlogs backs backups badged badgers
badges badging baffled baffles baffling bagels bagged bagging bagpipes bags bailed bailiffs bailing
bails baited baiting baits baked bakeries bakers bakes baking balanced balances baled bales baling
ballads ballets balloons ballots balls balms balsams bananas bandages banded banding bandits bands
banged bangers banging bangles bangs banished banishes banjos banked bankers banking banks banned
banners banning banquets bans banshees bantered banters baptisms barbers barbs bards bared bares
bargains barged barges barging baring barked barking barks barns barons barred barrels barriers
barring bars bartered barters based bases bashed bashes bashing basing basins basked baskets basking
basks bassoons basted bastes basting bastions batches bathed bathers bathes bathing baths bathtubs
batons bats batted battered batters batting battled battles battling baubles bawled bawling bawls
bayed baying bayous bays bazaars beaches beacons beads beagles beakers beaks beamed beaming beams
beanbags beanies beans beards bearers bears beasts beaters beating beats beavers beckoned beckons
becomes becoming bedbugs bedded bedding bedpans bedposts bedrolls bedrooms beds bedsides beeches
beehives beelines beeped beeping beeps bees beetles beets beggars begged begging begins begonias
begs beguiled beguiles behaved behaves behaving beholds belched belches belching beliefs believed
believes bellboys belles bellhops bellies bellowed bellows bells belonged belongs belted belting
belts benches bending bends benefits bequests berets berries berths bestowed bestows bets betting
bevels bibs bickered bickers bicycles bidders bidding bids bigger biggest bikers bikes billed
billing billions bills binders binding binds bins birches birds births biscuits bishops bites biting
bits blackens blacker blackest blades blamed blames blaming blanched blanches blander blandest
blankets blanks blared blares blaring blasted blasting blasts blazed blazers blazes blazing bleached
bleaches bleaker bleakest bleated bleating bleats bleeding bleeds blended blenders blending blends
blessed blesses blessing blimps blinked blinking blinks blips blisters blobs blocked blocking blocks
blocs blokes bloomed blooming blooms blossoms blots blotted blotting blouses blowing blows blues
bluffed bluffing bluffs blunders blunted blunter bluntest blunting blunts blurred blurring blurs
blurted blurting blurts blushed blushes blushing blusters boarded boarding boards boars boas boasted
boasting boasts boats bobbed bobbing bobbins bobcats bobs boded bodes bodies boding boggled boggles
boggling bogs boiled boilers boiling boils bolder boldest bolted bolting bolts bombards bombed
bombers bombing bombs bonbons bonded bonding bonds bones bonfires bongos bonnets bonuses booked
bookends booking booklets books boomed booming booms boons boosted boosters boosting boosts booted
booths booting boots bordered borders bored bores boring borrowed borrows bossed bosses bossing
botched botches botching bothered bothers bottled bottles bottling bottoms boughs boulders bounced
bounces bouncing bounded bounding bounds bounties bouquets bouts bowed bowers bowing bowled bowlers
bowlines bowling bowls bows boxcars boxed boxers boxes boxing boys braced braces bracing brackens
brackets bragged bragging brags braided braiding braids brains braked brakes braking brambles
branched branches branded branding brands brats braved braver braves bravest braving brawled
brawling brawls brayed braying brays breached breaches breads breakers breaking breaks breathed
breathes breaths breeding breeds breezes brewed brewers brewing brews bribed bribes bribing bricks
brides bridged bridges bridging briefed briefer briefest briefing briefs brigades brighter brimmed
brimming brims bringing brings brinks brisker briskest bristled bristles broadens broader broadest
broiled broiling broils brooches brooded brooding broods brooks brooms brothers broths browned
brownies browning browns brows browsed browses browsing bruised bruises bruising brushed brushes
brushing brutes bubbled bubbles bubbling bucked buckets bucking buckled buckles buckling bucks
budded buddies budding budged budges budgets budging buds buffalos buffers buffets bugged buggies
bugging bugles bugs builders building builds bulbs bulged bulges bulging bulldogs bullets bullied
bullies bullocks bulls bullying bumbled bumbles bumbling bumped bumpers bumping bumps bunched
bunches bunching bundled bundles bundling bungled bungles bungling bungs bunked bunkers bunking
bunks bunnies buns buntings buoys burdens bureaus burgers burglars buried buries burned burners
burning burns burped burping burps burritos burrowed burrows burrs bursting bursts burying buses
bushes busier busiest bustled bustles bustling busts butchers butlers buttered butters buttoned
buttons buyers buying buys buzzards buzzed buzzers buzzes buzzing bytes
cabbages cabinets cabins cables cabs caches cackled cackles cackling cactuses cadences cadets cads
cafes caged cages caging caked cakes caking called callers calling calls calmed calmer calmest
calming calms calories camels cameos cameras camped campers camps campuses cams canals canaries
candies candles caned canes caning cannons canoes canopies cans canteens cantered canters canvases
canyons capers capes capitals capped capping caps capsules captains captives captors captured
captures carafes carats caravans cards cared careers cares caring carols carpets carports carps
carried carriers carries carrots carrying cars carted cartels carting cartons cartoons carts carved
carvers carves carving cascades cased cases cashed cashes cashews cashiers cashing casing casinos
caskets casks casting castles casts catalogs catcalls catchers catches catching catnaps cats
catwalks caused causes causing cautions caved caverns caves caving cavities cawed cawing caws ceased
ceases ceasing cedars ceded cedes ceding ceilings cellars cellos cells cements centers cents cereals
chafed chafes chafing chained chaining chains chairs chalked chalking chalks champed champing champs
changed changes changing channels chanted chanting chants chapels chaps chapters chards charged
charges charging chariots charmed charmers charming charms charred charring chars charted charters
charting charts chased chasers chases chasing chasms chats chatted chatters chatting cheapens
cheaper cheapest cheated cheating cheats checked checking checks cheeks cheered cheering cheers
cheeses cheetahs chefs chemists cherries chests chewed chewing chews chickens chicks chided chides
chiding chiefs chilled chilling chills chimed chimes chiming chimneys chimps chins chipped chipping
chips chirped chirping chirps chiseled chisels chives choirs choked chokes choking chomped chomping
chomps chooses choosing chopped chopping chops chords chores choruses chowders chucked chucking
chuckled chuckles chucks chugged chugging chugs chunks churches churned churning churns chutes
ciders cigars cinders cinemas circled circles circling circuits circuses cited cites cities citing
citizens claimed claiming claims clamped clamping clamps clams clanged clanging clangs clanked
clanking clanks clans clapped clapping claps clashed clashes clashing clasped clasping clasps
classed classes classing clatters clauses clawed clawing claws clays cleaned cleaners cleanest
cleaning cleans cleared clearer clearest clearing clears cleavers clefs clenched clenches clerks
cleverer clicked clicking clicks clients cliffs climates climbed climbers climbing climbs clinched
clinches clinging clings clinics clinked clinking clinks clipped clippers clipping clips cloaked
cloaking cloaks clocked clocking clocks clods clogged clogging clogs cloned clones cloning closed
closer closes closest closets closing closures cloths clots clouded clouding clouds clovers cloves
clowned clowning clowns clubbed clubbing clubs clucked clucking clucks clues clumped clumping clumps
clusters clutched clutches clutters coached coaches coaching coals coasted coasters coasting coasts
coated coating coats coaxed coaxes coaxing cobbled cobblers cobbles cobbling cobras cobs cobwebs
cockpits coconuts cocoons coddled coddles coddling coded codes coding cods coffees coffers coffins
cogs coiled coiling coils coined coining coins colas colder coldest collars collects colleges
colonies colons colored coloring colors colts columns combats combed combined combines combing combs
comedies comes comets comforts comics coming commands commends comments commits commuted commutes
compared compares competed competes compiled compiles complied complies composed composes composts
computed computes conceals concepts concerns concerts conches condemns condors conducts cones
confided confides confirms conforms confused confuses conjured conjures conkers connects conned
conning conquers cons consents consists consoled consoles consuls consults consumed consumes
contacts contains contends contents contests contexts contours convents converts conveyed conveys
convicts convoys cooed cooing cooked cookers cookies cooking cookouts cooks cooled coolers coolest
cooling cools coops coos coots coped copes copied copiers copies coping copped coppers copping cops
copycats copying corals cords cores corked corking corks corncobs cornered corners corns coronets
corrects corsairs corsets costing costs costumes cots cottages cottons couches cougars coughed
coughing coughs councils counted counters counties counting counts couples coupons coups couriers
courses courted courting courts cousins covens covered covering covers coves coveted coveting covets
cowards cowbells cowboys cowed cowered cowering cowers cowgirls cowhands cowing cows cowsheds
cowslips coyer coyest coyotes crabs cracked crackers cracking crackled crackles cracks cradled
cradles cradling crafted crafting crafts crags crammed cramming cramped cramping cramps crams craned
cranes craning cranked cranking cranks crannies crashed crashes crashing craters crates craved
craves craving crawled crawling crawls crayons crazes creaked creaking creaks creamed creaming
creams creased creases creasing created creates creating creators credited credits creeds creeks
creepers creeping creeps cremated cremates crepes crests crevices crews cribs crickets cries crimes
cringed cringes cringing crinkled crinkles crisper crispest critics croaked croaking croaks crocks
crooks crooned crooning croons cropped cropping crops crossed crosser crosses crossest crossing
crouched crouches croutons crowbars crowded crowding crowds crowed crowing crowned crowning crowns
crows cruised cruisers cruises cruising crumbled crumbles crumbs crumpets crumpled crumples crunched
crunches crusades crushed crushes crushing crusts crutches crying crypts crystals cubes cubicles
cubs cuckoos cuddled cuddles cuddling cued cues cuffs cuing culled culling culls culprits cults
cultures cupcakes cups curators curbed curbing curbs curdled curdles curdling curds cured cures
curfews curing curled curlers curling curls currents curries curs cursed curses cursing cursors
curtails curtains curved curves curving cushions cusps custards customs cutbacks cuter cutest
cutlets cutouts cuts cutters cutting cycled cycles cycling cyclists cyclones cymbals
dabbed dabbing dabbled dabbles dabbling dabs daddies dads daggers dairies daisies dales damaged
damages damaging dames dammed damming damped dampened dampens damper dampest damping damps dams
damsels danced dancers dances dancing dandies dangers dangled dangles dangling dared dares daring
darkened darkens darker darkest darned darning darns darted darting darts dashed dashes dashing
dated dates dating dawned dawning dawns days dazed dazes dazing dazzled dazzles dazzling deacons
dealers dealing deals dearer dearest deaths debated debates debating debtors debts decades decayed
decaying decays deceived deceives decided decides deciding decimals decked decking decks declared
declares declined declines decoded decodes decoding decoys deeds deemed deeming deems deepened
deepens deeper deepest defaults defeated defeats defects defended defends defenses defied defies
defined defines defining deflated deflates deflects deformed deforms defying degrees delayed
delaying delays deleted deletes deleting delights delis delivers dells deltas deluded deludes
deluding deluges delved delves delving demanded demands demons demos denied denies denoted denotes
denoting dens denser densest dented denting dentists dents denying departed departs depended depends
depicted depicts depleted depletes deported deports deposits depots deprived deprives depths
deputies derailed derails derived derives deriving descends deserted deserts deserved deserves
designed designs desired desires desiring desks despairs despised despises desserts destroys
detached detaches detailed details detained detains detected detects develops devices devils devised
devises devising devoted devotes devoting devoured devours dialects dialed dialing dials diamonds
diaries diced dices dicing dictated dictates died dies diets differed differs digested digests
diggers digging digits digs diluted dilutes diluting dimes dimmed dimmer dimmest dimming dimples
dims dined diners dines dinghies dingos dining dinners diplomas dipped dippers dipping dips directed
directs dirtier dirtiest disarmed disarms discards discos discs diseases dishes dishpans disks
disliked dislikes displays disposed disposes disputed disputes distorts disturbs ditched ditches
ditching divas divers dives divided divides dividing diving docked docking docks doctors dodged
dodges dodging dodos dogs doled doles doling dollars dolls dolphins dolts domains domes donated
donates donating donkeys donned donning donors dons donuts doodled doodles doodling doomed dooming
dooms doormats doors doorways dorms dosed doses dosing doted dotes doting dots dotted dotting
doubled doubles doubling doubted doubting doubts doughs doused douses dousing doves dozed dozens
dozes dozing drafted drafting drafts dragged dragging dragnets dragons drags drained draining drains
drakes dramas draped drapes draping drawers drawings drawled drawling drawls draws dreaded dreading
dreads dreamed dreamers dreaming dreams dredged dredges dredging drenched drenches dressed dressers
dresses dressing dribbled dribbles drier dries driest drifted drifters drifting drifts drilled
drillers drilling drills drinkers drinking drinks dripped dripping drips drivers drives driving
drizzled drizzles droned drones droning drooled drooling drools drooped drooping droops droplets
dropped dropping drops drowned drowning drowns drummed drummers drumming drums dryers drying dubbed
dubbing dubs ducked ducking ducks ducts dudes duds dueled dueling duels duets dugouts dukes duller
dullest dummies dumped dumping dumps dunces dunes dungeons dunked dunking dunks duos duped dupes
duping dustbins dusted dusters dusting dustpans dusts duties duvets dwarfed dwarfing dwarfs dwelling
dwells dyed dyeing dyes dying dynamos
eagles eardrums earfuls earlier earliest earlobes earls earmarks earmuffs earned earns earplugs
earrings ears earths earwigs eased easels eases easier easiest easing eaters eating eats ebbed
ebbing ebbs echoed echoes echoing eclipses edged edges edging edited editing editions editors edits
educated educates eels effects efforts eggcups egged egging eggs egrets eights eked ekes eking
elapsed elapses elapsing elbows elders elected electing elects elegies elements elks elms eloped
elopes eloping eluded eludes eluding emailed emailing emails embarked embarks embers emblems
embraced embraces emeralds emerged emerges emerging emotions emperors empires employed employs
emptied empties emptying emulated emulates emus enabled enables enabling enacted enacting enacts
encased encases encasing enchants enclosed encloses endeared endears ended endgames endings endowed
endowing endows ends endured endures enduring enemies enfolded enfolds enforced enforces engaged
engages engaging engines engraved engraves engulfed engulfs enigmas enjoyed enjoying enjoys enlarged
enlarges enlisted enlists enraged enrages enraging enriched enriches ensued ensues ensuing ensured
ensures ensuring entailed entails entered entering enters enticed entices enticing entities entitled
entitles entries envied envies envoys envying epics episodes epochs equaled equaling equals equators
eras erased erases erasing eroded erodes eroding errands erred erring errors errs erupted erupting
erupts escaped escapes escaping escorted escorts essays estates esteemed esteems etched etches
etching evaded evades evading evenings events eves evicted evicting evicts evoked evokes evoking
ewes exalted exalting exalts examined examines examples exams exceeded exceeds excited excites
exciting exclaims excluded excludes excused excuses excusing executed executes exerted exerting
exerts exhaled exhales exhaling exhausts exhibits exiled exiles exiling existed existing exists
exited exiting exits expanded expands expected expects experts expired expires expiring explains
exploded explodes exploits explored explores exported exports exposed exposes exposing extended
extends extracts extras eyeballs eyebrows eyed eyefuls eyeing eyelets eyelids eyes eyesores
fables fabrics faced faces facets facing factors facts faded fades fading fads failed failing fails
failures fainted fainter faintest fainting faints fairer fairest fairies fairs fairways faiths faked
fakes faking falcons falling falls faltered falters families fanatics fancies fanfares fangs fanned
fanning fans fares farmed farmers farming farms fashions fastened fastens faster fastest fates
fathers fathomed fathoms fatigues fatter fattest faucets faulted faulting faults favored favoring
favors fawned fawning fawns faxed faxes faxing fazed fazes fazing feared fearing fears feasted
feasting feasts feathers feats features fedoras feeders feeding feeds feelers feelings feels fees
felled felling fellows fells fenced fences fencing fended fenders fending fends fens ferns ferrets
ferried ferries ferrying festoons fetched fetches fetching feuds fibers fibs fictions fiddled
fiddlers fiddles fiddling fidgeted fidgets fielded fielding fields fiends fiercer fiercest fiestas
fifes fighters fighting fights figs figured figures figuring filed files filing filled fillets
fillies fillings fills filmed filming films filtered filters finales finals financed finances
finches finders finding finds fined finer fines finest fingers fining finished finishes fins
firearms fired fires firing firmer firmest firs fished fishes fishing fishnets fists fits fitted
fitter fittest fitting fives fixed fixes fixing fixtures fizzed fizzes fizzing fizzled fizzles
fizzling fjords flagged flagging flagons flags flailed flailing flails flaked flakes flaking flamed
flames flaming flanked flanking flanks flannels flapped flappers flapping flaps flared flares
flaring flashed flashes flashing flasks flattens flatters flattest flaunted flaunts flavors flaws
fleas flecks fleeces fleeing flees fleets flexed flexes flexing flicked flickers flicking flicks
fliers flies flights flinched flinches flinging flings flints flipped flippers flipping flips
flirted flirting flirts flits flitted flitting floated floaters floating floats flocked flocking
flocks floes flooded flooding floods floored flooring floors flopped flopping flops flossed flosses
flossing flours flouted flouting flouts flowed flowered flowers flowing flows flues fluffed fluffing
fluffs fluids flukes flurries flushed flushes flushing flusters flutes flutters flyers flying foals
foamed foaming foams focused focuses focusing foes fogged fogging foghorns fogs foiled foiling foils
folded folders folding folds folios folks follies followed follows fonder fondest fonts foods fooled
fooling fools foraged forages foraging forays forced forces forcing forded fording fords forearms
forests forged forges forgets forging forgives forks formats formed forming forms formulas forts
fortunes forums fossils fostered fosters fouled fouling fouls founded founders founding founds fours
fowls foxes foxholes foxtrots foyers framed frames framing frauds frays freaks freckles freed
freeing frees freeways freezers freezes freezing freshens fresher freshest frets fretted fretting
friars fridges fried friends fries frills fringes frisked frisking frisks fritters frocks frogs
fronds fronted fronting fronts frosted frosting frosts frothed frothing froths frowned frowning
frowns fruits frying fudged fudges fudging fueled fueling fuels fulfills fuller fullest fumbled
fumbles fumbling fumed fumes fuming funded funding funds funerals funnels funnier funniest furnaces
furrows furs fused fuses fusing fussed fusses fussing futures
gables gadgets gagged gagging gags gained gaining gains gaits galas galaxies gales galleys gallons
galloped gallops gals gambits gambled gamblers gambles gambling gamers games ganders gangs gangways
gannets gaped gapes gaping gapped gapping gaps garages gardened gardens gargled gargles gargling
garlands garments garnets garrets garters gases gashed gashes gashing gaskets gasped gasping gasps
gates gateways gathered gathers gauged gauges gauging gavels gawked gawking gawks gazebos gazed
gazelles gazes gazettes gazing geared gearing gears geckos gelled gelling gels gems genders generals
genes genies geniuses genres gentler gentlest gerbils germs gestures gets getting geysers ghosts
ghouls giants gibbons gifts giggled giggles giggling gigs gills gimmicks gingers gins giraffes
girded girders girding girdles girds girls givers gives giving glaciers gladdens gladder gladdest
glades glanced glances glancing glands glared glares glaring glasses glazed glazes glazing gleamed
gleaming gleams gleaned gleaning gleans glens glided gliders glides gliding glimmers glimpses
glinted glinting glints glistens glitters gloated gloating gloats globes globs glories gloves glowed
glowing glows glued glues gluing gluttons gnats gnawed gnawing gnaws gnomes gnus goaded goading
goads goals goats gobbled gobbles gobbling goblets goblins gods godsons golfers gondolas gongs
goodies goons gophers gored gores gorged gorges gorging gorillas goring goslings gossiped gossips
gouged gouges gouging gourds governed governs gowns grabbed grabbing grabs graced graces gracing
graded grades grading grafted grafting grafts grails grains grammars grams grander grandest grandmas
grandpas grannies granted granting grants grapes graphs grappled grapples grasped grasping grasps
grasses grated graters grates grating graver graves gravest grazed grazes grazing greased greases
greasing greater greatest greener greenest greens greeted greeting greets griddles grids grieved
grieves grieving griffins grilled grilling grills grimaces grimmer grimmest grinders grinding grinds
grinned grinning grins griped gripes griping gripped gripping grips grits groaned groaning groans
grocers groomed grooming grooms grooves grosser grossest grottos grounds grouped grouping groups
grouses groveled grovels groves growers growing growled growling growls grows growths grubs grudged
grudges grudging grumbled grumbles grunted grunting grunts guarded guarding guards guessed guesses
guessing guests guided guides guiding guilds guises guitars gulches gulfs gullies gulls gulped
gulping gulps gumballs gumdrops gummed gumming gums gunners guns guppies gurus gushed gushes gushing
gusts guts gutted gutters gutting guys guzzled guzzles guzzling gyms
habits hacked hacking hacks haddocks haggled haggles haggling hags hailed hailing hails haircuts
hairnets hairpins hairs halibuts halls hallways halos halted halters halting halts hamlets hammered
hammers hammocks hampered hampers hams hamsters handbags handed handfuls handing handled handlers
handles handling handouts hands handsaws handsets hangars hangers hanging hangouts hangs happened
happens happier happiest harassed harasses harbors hardened hardens harder hardest hares harmed
harming harms harped harping harpoons harps harsher harshest harts harvests hastened hastens
hatbands hatboxes hatched hatches hatchets hatching hated hates hating hatpins hats hatters hauled
hauling hauls haunches haunted haunting haunts havens having hawks hazards hazels hazier haziest
headed headers headings heads headsets healed healers healing heals heaped heaping heaps hearing
hears heartens hearths hearts heated heaters heaths heating heats heaved heavens heaves heavier
heaviest heaving hedged hedges hedging heeded heeding heeds heels heights heirs helmets helms helped
helpers helpings helps hemmed hemming hems hens heralds herbs herded herding herds hermits heroines
herons herrings hewed hewing hews hexagons hexes hiccups hides hiding higher highest highways
hijacked hijacks hiked hikers hikes hiking hills hilltops hindered hinders hinds hinged hinges
hinging hinted hinting hints hippos hips hired hires hiring hissed hisses hissing hitched hitches
hitching hits hitting hives hoarded hoarding hoards hoaxes hobbies hobbled hobbles hobbling hobs
hoes hogs hoisted hoisting hoists holders holding holds holes holidays hollies hollows homes honed
hones honeys honing honked honking honks honored honoring honors hooded hoodies hooding hoods hooked
hooking hooks hoops hooted hooting hoots hoped hopes hoping hopped hoppers hopping hops hordes
hornets horns horses hosed hoses hosing hosted hostels hosting hosts hotbeds hotdogs hotels hotlines
hotpots hotshots hotter hottest hounded hounding hounds hours housed houses housing hovels hovered
hovering hovers howled howling howls hubcaps hubs huddled huddles huddling hues huffed huffing huffs
huger hugest hugged hugging hugs hulks hulls humans humbler humblest hummed humming humps hums
hunches hunks hunted hunters hunting hunts hurdled hurdlers hurdles hurdling hurled hurling hurls
hurried hurries hurrying hurting hurtled hurtles hurtling hurts husbands hushed hushes hushing
huskies husks hustled hustles hustling hutches huts hydrants hyenas hymns
icebergs iceboxes icecaps iced ices icicles icier iciest icings icons ideas idioms idled idles
idling idols igloos ignited ignites igniting ignored ignores ignoring images imagined imagines
immersed immerses impacts impaired impairs imparted imparts implied implies implored implores
implying imported imports imposed imposes imposing improved improves imps impulses inched inches
inching incited incites inciting inclined inclines included includes incomes indented indents
indexed indexes indexing induced induces inducing indulged indulges infants infected infects
infested infests inflated inflates informed informs inhaled inhales inhaling inherits injected
injects injured injures injuries injuring inked inking inkpots inks inkwells inlets inmates inns
inputs inquired inquires insects inserted inserts insides insights insisted insists insoles inspects
inspired inspires installs instants insteps insulted insults intakes integers intended intends
intents interns invaded invades invading invented invents invested invests invited invites inviting
invoked invokes invoking involved involves ions irises irked irking irks ironed irons islands isles
isolated isolates issued issues issuing itched itches itching items ivies ivories
jabbed jabbing jabs jackals jackdaws jackets jackpots jacks jaguars jailed jailing jails jambs
jammed jamming jams jangled jangles jangling janitors jarred jarring jars jaunts javelins jawbones
jaws jays jeeps jeered jeering jeers jellies jerseys jested jesters jesting jests jets jetted
jetties jetting jewels jiggled jiggles jiggling jigs jigsaws jilted jilting jilts jingled jingles
jingling jinxed jinxes jinxing jobs jockeys jogged joggers jogging jogs joined joiners joining joins
joints joked jokers jokes joking jolted jolting jolts jostled jostles jostling jots jotted jotting
journals journeys jousted jousting jousts joyrides joys jubilees judged judges judging juggled
jugglers juggles juggling jugs juices jumbled jumbles jumbling jumped jumpers jumping jumps jungles
juniors junipers juries jurors
kayaks kazoos kebabs keels keener keenest keepers keeping keeps kegs kennels kernels kestrels
kettles keyed keyholes keying keynotes keypads keys keywords kicked kickers kicking kicks kidded
kidding kidneys kids killed killers killing kills kilns kilos kilts kimonos kinder kindest kindled
kindles kingdoms kingpins kings kinks kinships kiosks kippers kissed kisses kissing kitchens kites
kits kittens kitties kiwis knacks knaves kneaded kneading kneads kneecaps kneeling kneels knees
knights knits knitted knitting knobs knocked knocking knocks knolls knots knotted knotting knowing
knows knuckles koalas
labeled labeling labels labored laborers laboring labors labs laced laces lacing lacked lacking
lacks ladders ladies ladled ladles ladling lads ladybugs lagers lagged lagging lagoons lags lairs
lakes lambs laments lamps lances landed landing lands lanes lanterns lapdogs lapels lapped lapping
laps lapsed lapses lapsing laptops larches larded larders larding lards larger largest larks
lasagnas lasers lashed lashes lashing lasses lassos lasted lasts latched latches latching latest
lathes lattices laughed laughing laughs launched launches lawns laws lawsuits lawyers layers laying
layouts lays lazed lazes lazier laziest lazing leached leaches leaching leaders leading leads leafed
leafing leaflets leafs leagues leaked leaking leaks leaned leaner leanest leaning leans leaped
leaping leaps learned learners learning learns leas leased leases leashes leasing leavers leaving
lectured lectures ledgers ledges leeches leeks leered leering leers legacies legends legions legs
lemons lemurs lenders lending lends lengths lenses lentils leopards lessened lessens lessons lets
letters letting lettuces leveled leveling levels levers liars licensed licenses licked licking licks
lids lied lies lifted lifters lifting lifts lighted lighters lightest lighting lights liked likened
likening likens likes liking lilacs lilies limbs limes limiting limits limped limping limps lined
linens liners lines lineups lingered lingers linings linked linking links lions lips liquids lisped
lisping lisps listed listened listens listing lists litanies littered litters lived livers lives
living lizards llamas loaded loading loads loafed loafers loafing loafs loaned loaning loans lobbies
lobes lobsters locales locals located locates locating lochs locked lockers lockets locking lockouts
locks locusts lodged lodgers lodges lodging lofts logbooks logged loggers logging logjams logos logs
loins lolled lolling lolls loners longed longer longest longing longs looked looking lookouts looks
loomed looming looms loons looped looping loops loosened loosens looser loosest looted looting loots
loped lopes loping lopped lopping lops lords losers loses losing losses lotions lots lotuses louder
loudest lounged loungers lounges lounging louts loved lovers loves loving lowered lowering lowers
lowest lowlands lozenges luckier luckiest lugged lugging lugs lulled lulling lulls lumbered lumbers
lumped lumping lumps lunched lunches lunching lunged lunges lunging lungs lurched lurches lurching
lured lures luring lurked lurking lurks lutes lying lyres lyrics
macaws maces machines madams maddened maddens madder maddest magnets magpies maidens maids mailbags
mailed mailing mails majors makers makes making males mallards mallets malls malts mammals mammoths
managed managers manages managing mandates manes mangled mangles mangling mangos manholes manned
manners manning manors mans mansions mantles manuals maples mapped mapping maps marbles marched
marches marching mares margins marinas mariners marked markers markets marking marks marmots marred
married marries marring marrows marrying mars marshes martins marts marveled marvels mascaras
mascots mashed mashers mashes mashing masked masking masks masons masses mastered masters mastiffs
masts matadors matched matches matching mated mates mating mats matted mattered matters matting maws
mayors maypoles mazes meadows meals meaner meanest meanings means measured measures meats medals
meddled meddles meddling medics medleys meeker meekest meetings meets melded melding melds mellowed
mellows melodies melons melted melting melts members memories memos menaces mended mending mends
mentions mentors menus meowed meowing meows merged merges merging merited meriting merits mermaids
meshed meshes meshing messages messed messes messing metals meted meteors meters metes methods
meting mewed mewing mews migrated migrates milder mildest miles milked milking milks milled milling
millions mills mimed mimes mimics miming minced minces mincing minded minding minds mined minerals
miners mines mingled mingles mingling mining minks minnows minors minted minting mints minutes
miracles mirrored mirrors misers misfits mishaps missed misses missions mistakes misted misting
mists misused misuses misusing mites mittens mitts mixed mixers mixes mixing mixtures moaned moaning
moans moats mobbed mobbing mobiles mobs mocked mocking mocks modeled modeling models modes modified
modifies modules moistens molars moles moments moms monarchs mongrels monitors monkeys monks
monocles monsters months moods mooed mooing mooned mooning moons moored mooring moors moos moped
mopes moping mopped mopping mops morals mornings morphs morsels mortals mortars mosaics mosques
mosses motels mothers moths motifs motions motives motors mottos mounds mounted mounting mounts
mourned mourning mourns mouthed mouthing mouths moved movers moves movies moving mowed mowers mowing
mows muddled muddles muddling mudflats muffins muffled mufflers muffles muffling mugged mugging mugs
mules mulled mulling mulls mumbled mumbles mumbling mummies mums munched munches munching murals
murmured murmurs muscles mused muses museums musing muskets muskrats mussels mustangs mustards
mustered musters mutants muted mutes muting mutinies muttered mutters mutts muzzled muzzles muzzling
myths
nabbed nabbing nabs nagged nagging nags nailed nailing nails named names naming nannies napes
napkins napped naps narrated narrates narrowed narrower narrows nations natures navies neared nearer
nearest nearing nears neater neatest necks neckties nectars needed needing needled needles needling
needs neglects nephews nerds nerves nested nesting nestled nestles nestling nests netballs nets
netted netting nettles networks neutrons newer newest newts nibbled nibbles nibbling nibs nicer
nicest niches nicked nickels nicking nicks nieces nights nines ninjas nipped nippers nipping nips
nits nobler noblest nodded nodding nodes nods noises nomads noodles nooks nooses norms nosed noses
nosing nostrils notaries notched notches notching noted notepads notes noticed notices noticing
notified notifies noting notions nouns novels novices nozzles nudged nudges nudging nuggets numbered
numbers nuns nursed nurses nursing nurtured nurtures nutmegs nuts nuzzled nuzzles nuzzling nymphs
oafs oaks oars oatcakes oaths oats obelisks obeyed obeying obeys objected objects obliged obliges
obliging oboes observed observes obtained obtains occupied occupies occurred occurs oceans ocelots
octaves oddballs odder oddest oddities odes odors offended offends offered offering offers officers
offices offsets ogled ogles ogling ogres oilcans oiled oiling oils oldest olives omelets omens omits
omitted onions onsets oozed oozes oozing opals opened openers openings opens operas operated
operates opinions opposed opposes opposing opted opting options opts oracles oranges orations
orators orbits orbs orcas orchards orchids ordered ordering orders ores organs origins orphans
ospreys others otters ounces ousted ousting ousts outbacks outcasts outcomes outcries outcrops
outfits outings outlaws outlays outlets outliers outlines outlooks outposts outputs outsets outsides
ovals ovens overalls overlaps owed owes owing owls owned owners owning owns oysters
paced pacers paces pacing packages packed packers packets packing packs pacts padded padding paddled
paddles paddling paddocks padlocks pads pageants paged pagers pages paging pagodas pails pains
painted painters painting paints paired pairing pairs palaces palates paled paler pales palest
paling pallets palmed palming palms pals pampered pampers pancakes pandas panels panes pangs panics
panned panning pans pansies panted panthers panting pantries papayas papers parables paraded parades
parading parasols parcels parched parches parching pardoned pardons pared parents pares parfaits
paring parishes parkas parked parks parlors parried parries parrots parrying parsed parsers parses
parsing parsnips parsons parted parties parting partners parts passages passed passers passes
passing passions passkeys pasted pastels pastes pastimes pasting pastors pastries pastures patched
patches patching patellas patents paths pathways patients patios patrols patrons pats patted
pattered patterns patters patties patting paused pauses pausing paved paves paving pawed pawing
pawned pawning pawns paws paydays payers paying payloads payments payoffs payrolls pays peaches
peacocks peaked peaking peaks pealed pealing peals peanuts pearls pears peas peasants pebbles pecans
pecked pecking pecks pedaled pedaling pedals peddled peddlers peddles peddling peeked peeking peeks
peeled peeling peels peeped peeping peeps peered peering peers pegged pegging pegs pelicans pellets
pelted pelting pelts pencils pendants penguins pennants penned pennies penning pens pensions peonies
peppered peppers perched perches perching performs perfumes perils periods perished perishes perked
perking perks permits persists persons pervaded pervades pestered pesters pests petals pets petted
petting petunias pews phantoms phases phoned phones phoning photos phrases pianists pianos piccolos
picked pickers pickets picking pickled pickles pickling picks picnics pictures pieced pieces piecing
pierced pierces piercing piers pies pigeons piglets pigments pigpens pigs pigsties pigtails pikes
piled piles pilgrims piling pillaged pillages pillars pillows pills piloted piloting pilots pimples
pinballs pincers pinched pinches pinching pined pines pinged pinging pings pinheads pinholes pining
pinned pinning pins pints pioneers piped pipers pipes piping pips piranhas pirates pistols pistons
pitas pitched pitchers pitches pitching pitfalls pitied pities pits pitted pitting pitying pivoted
pivoting pivots pixels pixies pizzas placards placed places placing plagues plaids plainer plainest
plains plaited plaiting plaits planes planets planks planned planners planning plans planted
planters planting plants plaques plasters plateaus plates platoons platters played players playing
playpens plays plazas pleaded pleading pleads pleas pleased pleases pleasing pleated pleating pleats
pledged pledges pledging plied plies plodded plodding plods plopped plopping plops plots plotted
plotters plotting plovers plows ploys plucked plucking plucks plugged plugging plugs plumbed
plumbers plumbing plumbs plumed plumes pluming plumper plumpest plums plunders plunged plungers
plunges plunging plying poached poachers poaches poaching pocketed pockets podiums pods poems poets
pointed pointers pointing points poised poises poising poisons poked pokes poking poles policies
polished polishes polkas polled polling polls polluted pollutes pondered ponders ponds ponies
pooches poodles pooled pooling pools poorer poorest popes popguns popped poppies popping pops
porches pored pores poring portals porters portions portrays ports posed posers poses posies posing
possums posted posters posting posts postures potholes potions pots potted potters potting pouches
pounced pounces pouncing pounded pounding pounds poured pouring pours pouted pouting pouts powdered
powders powered powering powers prairies praised praises praising pranced prances prancing pranked
pranking pranks prawns prayed prayers praying prays preached preaches preceded precedes predicts
preened preening preens prefers prefixes preludes premiums prepared prepares presents presided
presides pressed presses pressing presumed presumes pretends pretzels prevails prevents preyed
preying preys priced prices pricing pricked pricking pricks prides pried pries priests primed
primers primes priming princes printed printers printing prints priors prisms prisons prizes probed
probes probing problems proceeds prodded prodding prods produced produces products profiles profits
programs projects promised promises promoted promotes prompted prompts proms prongs proofs prophets
proposed proposes propped propping props pros protects proteins protests prouder proudest proved
proverbs proves provided provides proving provoked provokes prowled prowlers prowling prowls prows
pruned prunes pruning prying pubs puckered puckers pucks puddings puddles puffed puffing puffins
puffs pugs pulled pulleys pulling pulls pulpits pulsed pulses pulsing pumas pumped pumping pumpkins
pumps punched punches punching punished punishes puns punted punters punting punts pupils puppets
puppies pups purer purest purged purges purging purposes purred purring purrs purses pursued pursues
pursuing pushed pushes pushing puts putting puzzled puzzles puzzling pylons pyramids pyres pythons
quacked quacking quacks quails quaked quakes quaking quarries quarters quartets quarts quashed
quashes quashing queens quelled quelling quells quenched quenches queried queries querying quests
queued queues queuing quibbles quiches quicker quickest quieter quietest quills quilted quilting
quilts quinces quipped quipping quips quirks quits quivered quivers quotas quoted quotes quoting
rabbits raccoons raced racers races racked rackets racking racks radars radiated radiates radios
radishes raffles rafters rafts raged rages raging rags raided raiding raids rails railways rainbows
rained raining rains raised raises raising raisins raked rakes raking rallied rallies rallying
rambled ramblers rambles rambling rammed ramming rampages ramparts ramps rams ranchers ranches
ranged rangers ranges ranging ranked ranking ranks ransoms ranted ranting rants rapiers rapped
rappers rapping raps raptors rarer rarest rascals rasped rasping rasps rated rates rating rations
ratios rats rattled rattles rattling raved ravens raves ravines raving rawer rawest rays razed razes
razing razors reached reaches reaching reacted reacting reactors reacts readers readings reads
realized realizes realms reams reaped reapers reaping reaps reared rearing rears reasoned reasons
rebels recalled recalls receded recedes receding receipts received receives recesses recipes
recitals recited recites reciting reckoned reckons reclaims recoiled recoils recorded records
recounts recovers recruits recycled recycles redder reddest redeemed redeems redheads reduced
reduces reducing redwoods reeds reefs reeked reeking reeks reeled reeling reels referees referred
refers refilled refills refined refines refining reflects reformed reforms refrains refs refuges
refunded refunds refused refuses refusing regained regains regarded regards regattas regions regrets
regroups reigned reigning reigns reined reining reins rejected rejects rejoiced rejoices rejoined
rejoins related relates relating relaxed relaxes relaxing relayed relaying relays released releases
relented relents relics relied reliefs relies relieved relieves relished relishes relying remained
remains remarked remarks remedies reminded reminds remnants removed removes removing renamed renames
renaming rendered renders renewed renewing renews rentals rented renting rents repaired repairs
repaying repays repeated repeats repented repents replaced replaces replicas replied replies
replying reported reports reprints reptiles requests required requires rescued rescues rescuing
resented resents reserved reserves resided resides residing resigned resigns resisted resists
resolved resolves resorted resorts resounds respects rested resting restored restores rests resulted
results resumed resumes resuming retailed retails retained retains retired retirees retires retiring
retorted retorts retraced retraces retreats returned returns reused reuses reusing revealed reveals
revenues revered reveres revering reversed reverses reverted reverts reviewed reviews revised
revises revising revived revives reviving revoked revokes revoking revolted revolts revolved
revolves revs revved revving rewarded rewards rewinds rhinos rhymed rhymes rhyming ribbed ribbing
ribbons ribs richer richest ridding riddles riders rides ridges riding rids rifles rifts rigged
riggers rigging rights rigs riled riles riling rims rinds ringers ringing ringlets rings rinks
rinsed rinses rinsing rioted rioting riots ripened ripening ripens riper ripest ripped rippers
ripping rippled ripples rippling rips risers rises rising risked risking risks rites rituals rivaled
rivaling rivals rivers riveted riveting rivets roaches roads roadways roamed roaming roams roared
roaring roars roasted roasting roasts robbed robbers robbing robes robins robots robs rocked rockers
rocketed rockets rocking rocks rodents rodeos rods roes rogues roles rolled rollers rolling rolls
romances romped romping romps roofed roofing roofs rooftops rookies rooks rooms roosted roosters
roosting roosts rooted rooting roots roped ropes roping rosebuds roses rosettes rosier rosiest
rosters rotated rotates rotating rotors rots rotted rotting rougher roughest rounded rounder
roundest rounding rounds roused rouses rousing routed routers routes routines routing routs roved
rovers roves roving rowboats rowed rowers rowing rows rubbed rubbers rubbing rubies rubs rudders
ruder rudest rued rues ruffians ruffled ruffles ruffling ruffs rugs ruined ruing ruining ruins ruled
rulers rules ruling rumbled rumbles rumbling rumors rumps rums runaways runes rungs runners running
runs runts runways ruses rushed rushes rushing rusted rusting rustled rustles rustling rusts ruts
sabers sachets sacked sacking sacks saddened saddens sadder saddest saddled saddles saddling safer
safest sagas sages sagged sagging sags sailed sailing sailors sails saints sakes salads sales
salmons salons saloons salted salting salts saluted salutes saluting salvaged salvages salved salves
salving sampled samplers samples sampling sandals sandbags sandbars sanded sanding sandpits sands
saner sanest saplings sapped sapping saps sardines saris sashes satchels satires saucers sauces
saunas sausages savages saved savers saves saving savored savoring savors sawed sawing sawmills saws
sawyers saying says scabs scalded scalding scalds scaled scales scaling scallops scalps scampers
scamps scams scanned scanners scanning scans scarabs scared scares scarfs scaring scarred scarring
scars scatters scenes scented scenting scents scepters schemes scholars schools sciences scoffed
scoffing scoffs scolded scolding scolds scones scooped scoopers scooping scoops scooted scooters
scooting scoots scopes scorched scorches scored scorers scores scoring scorned scorning scorns
scoured scouring scours scouted scouting scouts scowled scowling scowls scrammed scrams scraped
scrapers scrapes scraping scrapped scraps scrawled scrawls screamed screams screened screens screwed
screwing screws scribes scripts scrolled scrolls scrubbed scrubs scudded scudding scuds scuffed
scuffing scuffled scuffles scuffs scuttled scuttles seabeds seabirds seafoods seagulls sealed
sealing seals seams seaports searched searches seared searing sears seas seasides seasoned seasons
seated seating seats seaweeds seconds secrets sections sectors sects secured secures securing sedans
seeded seeding seeds seeing seekers seeking seeks seemed seeming seems seeped seeping seeps seers
sees seesaws seized seizes seizing selected selects sellers selling sells senates senators senders
sending sends seniors sensed senses sensing sensors sentries sequels sequins serfs serifs sermons
serpents servants served servers serves services servings sessions setbacks sets setters settings
settled settlers settles settling sevens severed severing severs sewed sewers sewing sews shackles
shacks shaded shades shading shadowed shadows shafts shakers shakes shaking shallots shamed shames
shaming shampoos shams shanks shanties shaped shapes shaping shards shared shares sharing sharks
sharpens sharper sharpest shatters shaved shaves shaving shawls sheared shearing shears sheaths
shedding sheds sheets shelled shelling shells shelters sherbets sheriffs shields shifted shifting
shifts shimmers shiners shines shingles shining shins shipped shipping ships shires shirked shirking
shirks shirts shivered shivers shoals shocked shocking shocks shoes shooed shooing shoos shooters
shooting shoots shopped shoppers shopping shops shores shortens shorter shortest shouted shouting
shouts shoved shoveled shovels shoves shoving showed showered showers showing shows shredded shreds
shrews shrieked shrieks shrimps shrines shrinks shrivels shrouds shrubs shrugged shrugs shudders
shuffled shuffles shunned shunning shuns shunted shunting shunts shuts shutters shutting shuttles
shyer shyest siblings sickened sickens sicker sickest sickles sidecars sided sides siding sieges
sieves sifted sifting sifts sighed sighing sighs sighted sighting sights signaled signals signed
signing signs sillier silliest sills silos simmered simmers simpler simplest singed singeing singers
singes singing sings sinkers sinking sinks sinned sinners sinning sins siphons sipped sipping sips
sired sirens sires siring sirs sisters sites sits sitters sitting sized sizes sizing sizzled sizzles
sizzling skated skaters skates skating skeins sketched sketches skewers skidded skidding skids skied
skiers skies skiffs skiing skillets skills skimmed skimmers skimming skims skinned skinning skins
skipped skippers skipping skips skirted skirting skirts skis skits skulked skulking skulks skulls
skunks skylarks skylines slabs slackens slackers slammed slammers slamming slams slanted slanting
slants slapped slapping slaps slashed slashes slashing slates slats slaying slays sleds sleeker
sleekest sleepers sleeping sleeps sleeves sleighs sliced slicers slices slicing slicker slickest
sliders slides sliding slimmer slimmest slingers slinging slings slinking slinks slipped slippers
slipping slips slithers slits slitting slivers slogans slogged slogging slogs sloops sloped slopes
sloping slopped slopping slops sloshed sloshes sloshing sloths slots slotted slotting slouched
slouches slowed slower slowest slowing slows slugged slugging slugs slumbers slumped slumping slumps
slums slurped slurping slurps slurred slurring slurs slyer slyest smacked smacking smacks smaller
smallest smarted smarter smartest smarting smarts smashed smashes smashing smeared smearing smears
smelled smelling smells smelted smelting smelts smiled smiles smiling smirked smirking smirks smiths
smocks smogs smoked smokers smokes smoking smolders smoothed smoother smooths smothers smudged
smudges smudging smuggled smuggles snacked snacking snacks snagged snagging snags snails snaked
snakes snaking snapped snappers snapping snaps snared snares snaring snarled snarling snarls
snatched snatches sneaked sneakers sneaking sneaks sneered sneering sneers sneezed sneezes sneezing
sniffed sniffing sniffled sniffles sniffs sniped snipes sniping snipped snippets snipping snips
snobs snooped snooping snoops snoozed snoozes snoozing snored snorers snores snoring snorkels
snorted snorting snorts snouts snowed snowing snows snubbed snubbing snubs snuffed snuffing snuffs
snuggled snuggles soaked soaking soaks soaps soared soaring soars sobbed sobbing sobs sockets socks
sodas sods sofas softened softens softer softest soiled soiling soils sojourns soldiers soles
soloists solos solved solves solving songs sonnets sons sooner soonest soothed soothes soothing
sorbets sorer sorest sorrows sorted sorters sorting sorts souls sounded sounding sounds soups
sources soured sourer sourest souring sours sowed sowing sows soybeans spaced spaces spacing spades
spammed spamming spams spangles spaniels spanned spanners spanning spans spared spares sparing
sparked sparking sparkled sparkles sparks sparred sparring sparrows spars spas spatulas spawned
spawning spawns speakers speaking speaks speared spearing spears specks specters speeches speeding
speeds spelled spelling spells spenders spending spends spewed spewing spews spheres spiced spices
spicing spiders spied spies spiked spikes spiking spilled spilling spills spindles spines spinets
spinners spinning spins spirals spires spirits spits spitting splashed splashes spliced splices
splicing splints splits spoiled spoilers spoiling spoils spokes sponges sponsors spoofs spooks
spools spooned spooning spoons spores sported sporting sports spots spotted spotters spotting
spouses spouted spouting spouts sprained sprains sprats sprawled sprawls sprayed spraying sprays
spreads sprees sprigs springs sprinted sprints sprites sprouted sprouts spruces spuds spurned
spurning spurns spurred spurring spurs spurted spurting spurts sputters spying squads squalls
squares squashed squashes squats squatted squawked squawks squeaked squeaks squealed squeals
squeezed squeezes squids squinted squints squires squirmed squirms squirted squirts stabbed stabbing
stables stabs stacked stacking stacks staffed staffing staffs staged stages staggers staging stags
stained staining stains stairs staked stakes staking staler stalest stalked stalking stalks stalled
stalling stalls stammers stamped stamping stamps standing stands stanzas staples stared stares
staring starred starring stars started starters starting startled startles starts starved starves
starving stashed stashes stashing stated states stating stations statues statutes staves stayed
staying stays steaks stealing steals steamed steamers steaming steams steeds steels steeped steeper
steepest steeping steeples steeps steered steering steers stemmed stemming stems stenches stencils
stepped stepping steps stereos sterner sternest stewards stewed stewing stews stickers sticking
sticks sties stiffens stiffer stiffest stifled stifles stifling stiles stilled stilling stills
stilts stingers stinging stings stinking stinks stints stippled stipples stirred stirring stirrups
stirs stitched stitches stoats stocked stocks stoked stokes stoking stoles stomachs stomped stomping
stomps stones stools stooped stooping stoops stopgaps stopped stoppers stopping stops stored stores
stories storing storks stormed storming storms stouter stoutest stoves stowed stowing stows strained
strains stranded strands strapped straps straws strayed straying strays streamed streams streets
stressed stresses stricter strides striding strikers strikes striking strings stripes stripped
strips strives striving stroked strokes stroking strolled strolls stronger strummed strums struts
strutted stubbed stubbing stubbles stubs students studied studies studios studs studying stuffed
stuffing stuffs stumbled stumbles stumped stumping stumps stunned stunners stunning stuns stunted
stunting stunts styled styles styling subdued subdues subduing subjects submits subs subsided
subsides suburbs subways succeeds sucked sucking sucks sued sues suffered suffers suffixes sugars
suggests suing suited suites suiting suitors suits sulked sulking sulks sultans summed summers
summing summits summoned summons sums sunbeams sunburns sundaes sundials sundowns sunhats sunlamps
sunned sunning sunrises sunroofs suns sunsets sunspots suntans supped suppers supping supplied
supplies supports supposed supposes sups surfaces surfed surfers surfing surfs surged surgeons
surges surging surnames surveyed surveys survived survives suspects sustains swabbed swabbing swabs
swaggers swains swallows swamped swamping swamps swans swapped swapping swaps swarmed swarming
swarms swaths swats swatted swatting swayed swaying sways swearing swears sweaters sweating sweats
sweepers sweeping sweeps sweetens sweeter sweetest swelled swelling swells swerved swerves swerving
swifter swiftest swigged swigging swigs swilled swilling swills swimmers swimming swims swindled
swindles swingers swinging swings swiped swipes swiping swirled swirling swirls swished swishes
swishing switched switches swooned swooning swoons swooped swooping swoops swords symbols symptoms
syrups systems
tabbies tables tablets tabs tacked tacking tackled tackles tackling tacks tacos tactics tadpoles
tads tagged tagging tags tailed tailing tailors tails tainted tainting taints takes taking talents
tales talked talkers talking talks taller tallest tallied tallies tallying talons tamed tamers tames
tamest taming tamped tampered tampers tamping tamps tandems tangents tangled tangles tangling tangs
tankards tankers tanks tanned tanners tanning tans taped tapered tapering tapers tapes taping tapirs
tapped tappers tapping taps targets tariffs tarns tarps tarred tarried tarries tarring tarrying tars
tarts tasks tassels tasted tasters tastes tasting tattoos taunted taunting taunts taverns taxed
taxes taxing taxis teacakes teachers teaches teaching teacups teals teamed teaming teams teapots
tearing tearooms tears teas teased teasers teases teasing teatimes teemed teeming teems teens tees
teethed teethes teething tellers telling tells tempered tempers tempests temples tempted tempting
tempts tenants tended tending tendons tends tenors tens tensed tenser tenses tensest tensing tents
termites terms terns terraces terriers terrors tested testers testing tests tethered tethers texted
texting texts textures thanked thanking thanks thawed thawing thaws theaters themes theorems
theories thickens thicker thickest thickets thighs thimbles things thinkers thinking thinks thinner
thinnest thirds thistles thorns thoughts thrashed thrashes threaded threads threats thrilled thrills
thrived thrives thriving throats throbbed throbs thrones thronged throngs throwing throws thrushes
thrusts thudded thudding thuds thumbs thumped thumping thumps thunders thwarted thwarts tiaras
ticked tickets ticking tickled ticklers tickles tickling ticks tics tides tidied tidier tidies
tidiest tidying tied tiers ties tigers tighter tightest tiled tiles tiling tillers tills tilted
tilting tilts timbers timed timers times timing tines tinged tinges tinging tingled tingles tingling
tinier tiniest tinkered tinkers tinkled tinkles tinkling tinned tinning tins tinted tinting tints
tipped tippers tipping tips tiptoed tiptoes tired tires tiring tissues titles toads toasted toasters
toasting toasts toddled toddlers toddles toddling toenails toes toffees togas toggles toiled toiling
toils tokens tolled tolling tolls tombs tomcats tomes toned tones tongues tonics toning tons tonsils
toolkits tools tooted tooting toots topcoats topics topknots topped toppers toppings toppled topples
toppling tops topsails topsoils torches torments torrents torsos tossed tosses tossing totaled
totaling totals toted totems totes toting tots tottered totters toucans touched touches touching
toughens tougher toughest toured touring tourists tours touted touting touts towed towels towered
towering towers towing towns towpaths tows toxins toyed toying toys traced tracers traces tracing
tracked trackers tracking tracks tractors tracts traded traders trades trading trailed trailers
trailing trails trained trainers training trains traitors traits tramped tramping trampled tramples
tramps trams trapezes trapped trappers trapping traps traveled travels trawled trawling trawls trays
treading treadles treads treated treaties treating treats trees treetops trekked trekking treks
trembled trembles tremors trenches trends trials tribes tributes tricked tricking trickled trickles
tricks tridents tried tries trifles trilled trilling trills trimmed trimmers trimmest trimming trims
trinkets trios triplets tripods tripped tripping trips trolleys trolls trooped troopers trooping
troops trophies trots trotted trotters trotting troubled troubles troughs trounced trounces troves
trowels truces trucks trudged trudges trudging truer truest truffles trumped trumpets trumping
trumps trunks trusted trusting trusts truths trying tubas tubers tubes tubs tucked tucking tucks
tufts tugboats tugged tugging tugs tulips tumbled tumblers tumbles tumbling tunas tundras tuned
tuners tunes tunics tuning tunnels turbans turbines turkeys turned turning turnips turnouts turns
turrets turtles tusks tussled tussles tussling tutored tutoring tutors tutus tweaked tweaking tweaks
tweeds tweeted tweeting tweets tweezers twiddled twiddles twigs twined twines twining twinkled
twinkles twins twirled twirling twirls twisted twisters twisting twists twitched twitches twitters
twos tycoons tying typed types typhoons typing typists tyrants
uglier ugliest ukuleles umpires unbolted unbolts uncles uncoiled uncoils uncorked uncorks uncovers
unearths unfolded unfolds unhinged unhinges unhooked unhooks unicorns unified unifies uniforms
unifying unions united unites uniting units unlaced unlaces unlacing unloaded unloads unlocked
unlocks unmasked unmasks unpacked unpacks unpinned unpins unplugs unravels unrolled
unrolls unseated unseats untied unties untying unveiled unveils unwinds unwraps unzipped
unzips updated updates updating upended upending upends upgrades upholds uplands uproars
uprooted uproots upshots upstarts urchins urged urges urging urns used users uses ushered ushering
ushers using utensils uttered uttering utters
vaccines vacuums vales valets valises valleys valued values valuing valves vampires vandals vanes
vanished vanishes vanities vans variants varied varies varying vases vaster vastest vats vaulted
vaulting vaults veered veering veers vehicles veiled veiling veils veins vendors vented venting
vents ventured ventures verandas verbs verdicts verges verified verifies verses versions vessels
vests veterans vets vetted vetting vexed vexes vexing viaducts vials vibes vibrated vibrates vicars
vices victims victors videos vied vies viewed viewers viewing views vigils villages villains villas
vinegars vines vintages violas violets violins vipers virtues viruses visas visions visited visiting
visitors visits visors vistas vixens voiced voices voicing voids voles volleys volts volumes voted
voters votes voting vouched vouchers vouches vouching vowed vowels vowing vows voyages vultures
vying
waddled waddles waddling waded waders wades wading wads wafers waffles wafted wafting wafts waged
wagered wagering wagers wages wagged wagging waggled waggles waggling waging wagoners wagons wags
wagtails waifs wailed wailing wails waists waited waiters waiting waits waived waives waiving waked
wakened wakening wakens wakes waking walked walkers walking walks walkways walled wallets walling
wallowed wallows walls walnuts walruses waltzed waltzes waltzing wandered wanders wands waned wanes
waning wanted wanting wants warbled warblers warbles warbling warded wardens warding wards wares
warheads warlocks warlords warmed warmer warmest warming warms warned warnings warns warpaths warped
warping warps warrants warrens warriors wars warships warthogs warts washed washers washes washings
washtubs wasps wasted wastes wasting watched watchers watches watching watered watering waters watts
waved wavered wavering wavers waves waving waxed waxes waxing ways waysides weakened weakens weaker
weakest weaned weaning weans weapons wears weasels weathers weavers weaves weaving webbed webbing
webcams webs websites wedded weddings wedged wedges wedging weds weeded weeders weeding weeds
weekdays weekends weeks weeping weeps weighed weighing weighs weights weirs welcomes welded welders
welding welds wells welts wetlands wets wetted wetter wettest wetting whacked whacking whacks
whalers whales wharfs wheeled wheeling wheels wheezed wheezes wheezing whelks whets whetted whetting
whiffs whimpers whims whined whines whining whipped whippets whipping whips whirled whirling whirls
whisked whiskers whisking whisks whispers whistled whistles whitened whitens whiter whitest whittled
whittles whoppers wickets wicks widened widening widens wider widest widgets widowers widows widths
wielded wielding wields wiggled wiggles wiggling wigs wigwams wildcats wilder wildest willed willows
wills wilted wilting wilts wimps winced winces winched winches winching wincing windbags winding
windows winds wines wings wingtips winked winking winks winners winning wins winters wiped wipers
wipes wiping wired wires wiretaps wiring wiser wisest wished wishes wishing wisps witches withered
withers wits wizards wobbled wobbles wobbling woks wombats wondered wonders woodcuts woods woofed
woofing woofs words workdays worked workers working workouts works worlds wormed worming worms
worried worries worrying worsened worsens wounded wounding wounds wowed wowing wows wrangled
wrangles wrapped wrappers wrapping wraps wreaked wreaking wreaks wreaths wrecked wreckers wrecking
wrecks wrenched wrenches wrens wrested wresting wrestled wrestles wrests wriggled wriggles wringers
wringing wrings wrinkled wrinkles wrists writers writes writhed writhes writhing writing wrongs
yachts yaks yams yanked yanking yanks yapped yapping yaps yards yarns yawned yawning yawns yearned
yearning yearns years yeasts yelled yelling yells yelped yelping yelps yetis yews yielded yielding
yields yodeled yodeling yodels yogurts yokes yolks younger youngest youths
zapped zapping zaps zealots zebras zeros zipped zippers zipping zips zombies zoned zones zoning
zoomed zooming zooms zoos
