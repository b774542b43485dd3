a aback abbey abbeys abbot abbots abide abided abides abiding ability able aboard abound abounded
abounds about above abroad abrupt absence absences absent absorb absorbed absorbs absurd abuse
abused abuses abusing abuzz accent accents accept accepted accepts access accessed accesses accord
accorded accords accost accosted accosts account accounts accuse accused accuses accusing ace aces
ache ached aches achieve achieved achieves aching acid acidic acids acorn acorns acquire acquired
acquires acre acres acrid acrobat acrobats across act acted acting action actions active actor
actors acts actual acute adapt adapted adapting adapts add added adder adders adding address adds
adept adhere adhered adheres adhering adjoin adjoined adjoins adjust adjusted adjusts admire admired
admires admiring admit admits admitted ado adobe adopt adopted adopting adopts adore adored adores
adoring adorn adorned adorning adorns adrift adult adults adverse advert adverts advice advise
advised advises advising affable affair affairs affect affected affects affirm affirmed affirms
afford afforded affords afloat afoot afraid aft after again against age aged ageless agencies agency
agenda agendas agent agents ages agile aging agleam aglow ago agony agree agreed agreeing agrees ah
aha ahead ahoy aid aide aided aides aiding aids ail ailed ailing ails aim aimed aiming aimless aims
air airborne aircraft aired airfield airing airless airline airlines airlock airlocks airmail
airplane airport airports airs airship airships airtight airway airways aisle aisles ajar akin alarm
alarmed alarming alarms alas album albums alcove alcoves ale alert alerted alerting alerts ales
algae alias aliases alibi alibis alien aliens alight align aligned aligning aligns alike alive all
allege alleged alleges alleging alley alleys allies allow allowed allowing allows alloy alloys
allude alluded alludes alluding allure ally almond almonds almost alms aloe aloft alone along aloof
aloud alpaca alpacas alpine already also altar altars alter altered altering alters alto altos
always am amass amassed amasses amassing amateur amateurs amaze amazed amazes amazing amber amble
ambled ambles ambling amen amend amended amending amends amiable amid amidst amiss among amount
amounted amounts amp ample amps amulet amulets amuse amused amuses amusing an anagram anagrams
analyst analysts anchor anchored anchors anchovy ancient and anew angel angels anger angered
angering angers angle angled angles angling angrier angriest angry animal animals ankle ankles annoy
annoyed annoying annoys annual anoint anointed anoints anon another answer answered answers ant
anteater antenna antennas anthem anthems anthill anthills anti antique antiques antler antlers ants
anvil anvils anxiety anxious any anybody anyhow anymore anyone anything anytime anyway anywhere
apart ape apes apex apexes apiece app appeal appealed appeals appear appeared appears append
appended appends apple apples applied applies apply applying apprise apprised apprises apps apricot
apricots apron aprons apt arbor arbors arc arcade arcades arced arch arched archer archers arches
arching archway archways arcing arcs arctic ardent ardor are area areas arena arenas argue argued
argues arguing aria arias arid arise arises arising ark arks arm armada armadas armband armbands
armchair armed armful armfuls armies arming armless armor armories armory armpit armpits armrest
armrests arms army aroma aromas arose around arrange arranged arranges array arrayed arraying arrays
arrest arrested arrests arrival arrivals arrive arrived arrives arriving arrow arrows art artful
article articles artisan artist artists artless arts artwork artworks as ascend ascended ascends ash
ashamed ashen ashes ashore aside ask asked askew asking asks asleep aspect aspects aspen aspens
aspire aspired aspires aspiring assail assailed assails assault assaults assent assented assents
assert asserted asserts assess assessed assesses asset assets assign assigned assigns assist
assisted assists assume assumed assumes assuming assure assured assures assuring aster asters astray
asylum asylums at ate athlete athletes atlas atlases atom atoms atop attach attached attaches attack
attacked attacks attain attained attains attempt attempts attend attended attends attest attested
attests attic attics attire attract attracts auction auctions auditor auditors august auk auks aunt
aunts aura auras austere author authors auto autos autumn autumns avail avenue avenues average avert
averted averting averts avid avocado avocados avoid avoided avoiding avoids await awaited awaiting
awaits awake awaken awakened awakens awakes awaking award awarded awarding awards aware awash away
awe awesome awful awhile awkward awl awls awning awnings awoke awry ax axe axed axes axing axis axle
axles aye azure
babble babbled babbles babbling babe babes babies baboon baboons baby back backbone backdoor
backdrop backed backfire backhand backing backlog backlogs backpack backs backside backup backups
backward backwash backyard bacon bad bade badge badged badger badgers badges badging badly baffle
baffled baffles baffling bag bagel bagels baggage bagged bagging baggy bagpipe bagpipes bags bail
bailed bailiff bailiffs bailing bails bait baited baiting baits bake baked baker bakeries bakers
bakery bakes baking balance balanced balances balcony bald bale baled bales baling ball ballad
ballads ballet ballets ballgame balloon balloons ballot ballots ballpark ballroom balls balm balms
balmy balsam balsams bam bamboo ban banana bananas band bandage bandages bandanna banded banding
bandit bandits bands bane bang banged banger bangers banging bangle bangles bangs banish banished
banishes banjo banjos bank bankbook banked banker bankers banking banknote banks banned banner
banners banning banquet banquets bans banshee banshees banter bantered banters baptism baptisms bar
barb barber barbers barbs bard bards bare bared barefoot barely bares bargain bargains barge barged
barges barging baring bark barked barking barks barley barn barns barnyard baron barons barred
barrel barrels barren barrier barriers barring bars barter bartered barters base baseball based
baseline basement bases bash bashed bashes bashful bashing basic basil basin basing basins basis
bask basked basket baskets basking basks bass bassoon bassoons baste basted bastes basting bastion
bastions bat batch batches bath bathe bathed bather bathers bathes bathing bathrobe bathroom baths
bathtub bathtubs baton batons bats batted batter battered batters battery batting battle battled
battles battling bauble baubles bawl bawled bawling bawls bay bayed baying bayou bayous bays bazaar
bazaars be beach beaches beacon beacons bead beads beagle beagles beak beaker beakers beaks beam
beamed beaming beams bean beanbag beanbags beanie beanies beanpole beans bear beard beards bearer
bearers bearing bears beast beastly beasts beat beater beaters beating beats beauty beaver beavers
became because beckon beckoned beckons become becomes becoming bed bedbug bedbugs bedded bedding
bedpan bedpans bedpost bedposts bedrock bedroll bedrolls bedroom bedrooms beds bedside bedsides
bedtime bee beech beeches beef beehive beehives beeline beelines been beep beeped beeping beeps beer
bees beeswax beet beetle beetles beets befall before beg began beggar beggars begged begging begin
begins begonia begonias begs beguile beguiled beguiles begun behalf behave behaved behaves behaving
behind behold beholds beige being belch belched belches belching belief beliefs believe believed
believes bell bellboy bellboys belle belles bellhop bellhops bellies bellow bellowed bellows bells
belly belong belonged belongs beloved below belt belted belting belts bench benches bend bending
bends beneath benefit benefits benign bent bequest bequests beret berets berries berry berth berths
beside best bestow bestowed bestows bet betray bets better betting between bevel bevels beware
beyond bias bib bibs bicker bickered bickers bicycle bicycles bid bidder bidders bidding bide bids
big bigger biggest bike biker bikers bikes bile bill billed billing billion billions bills bin
binary bind binder binders binding binds bingo bins biology birch birches bird birdbath birdcage
birdcall birds birdseed birdsong birth birthday births biscuit biscuits bishop bishops bison bit
bite bites biting bits bitten bitter black blacken blackens blacker blackest blackout blade blades
blame blamed blames blaming blanch blanched blanches bland blander blandest blank blanket blankets
blanks blare blared blares blaring blast blasted blasting blasts blatant blaze blazed blazer blazers
blazes blazing bleach bleached bleaches bleak bleaker bleakest bleat bleated bleating bleats bled
bleed bleeding bleeds blemish blend blended blender blenders blending blends bless blessed blesses
blessing blew blimp blimps blind blindly blink blinked blinking blinks blip blips bliss blister
blisters blithe blob blobs bloc block blocked blocking blocks blocs bloke blokes blond blood bloom
bloomed blooming blooms blossom blossoms blot blots blotted blotting blouse blouses blow blowing
blown blowout blowpipe blows blue bluebell bluebird blues bluff bluffed bluffing bluffs blunder
blunders blunt blunted blunter bluntest blunting blunts blur blurred blurring blurs blurt blurted
blurting blurts blush blushed blushes blushing bluster blusters boa boar board boarded boarding
boards boars boas boast boasted boasting boasts boat boats boatyard bob bobbed bobbin bobbing
bobbins bobcat bobcats bobs bode boded bodes bodies boding body bog boggle boggled boggles boggling
bogs bogus boil boiled boiler boilers boiling boils bold bolder boldest boldly bolt bolted bolting
bolts bomb bombard bombards bombed bomber bombers bombing bombs bonbon bonbons bond bonded bonding
bonds bone bones bonfire bonfires bongo bongos bonnet bonnets bonus bonuses bony boo book bookcase
booked bookend bookends booking booklet booklets bookmark books bookshop bookworm boom boomed
booming booms boon boons boost boosted booster boosters boosting boosts boot booted booth booths
booting bootlace boots border bordered borders bore bored boredom bores boring born borne borrow
borrowed borrows boss bossed bosses bossing bossy botch botched botches botching both bother
bothered bothers bottle bottled bottles bottling bottom bottoms bough boughs bought boulder boulders
bounce bounced bounces bouncing bouncy bound bounded bounding bounds bounties bounty bouquet
bouquets bout bouts bow bowed bower bowers bowing bowl bowled bowler bowlers bowline bowlines
bowling bowls bows box boxcar boxcars boxed boxer boxers boxes boxing boy boyhood boyish boys brace
braced bracelet braces bracing bracken brackens bracket brackets brag bragged bragging brags braid
braided braiding braids brain brains brainy brake braked brakes braking bramble brambles bran branch
branched branches brand branded branding brands brandy brash brass brat brats brave braved bravely
braver bravery braves bravest braving brawl brawled brawling brawls brawn brawny bray brayed braying
brays brazen breach breached breaches bread breads break breaker breakers breaking breaks breath
breathe breathed breathes breaths bred breed breeding breeds breeze breezes breezy brew brewed
brewer brewers brewing brews bribe bribed bribes bribing brick bricks bride brides bridge bridged
bridges bridging brief briefed briefer briefest briefing briefly briefs brigade brigades bright
brighter brim brimmed brimming brims brine bring bringing brings brink brinks briny brisk brisker
briskest briskly bristle bristled bristles brittle broad broaden broadens broader broadest broadly
broil broiled broiling broils broke broken bronze brooch brooches brood brooded brooding broods
brook brooks broom brooms broth brother brothers broths brought brow brown browned brownie brownies
browning browns brows browse browsed browses browsing bruise bruised bruises bruising brush brushed
brushes brushing brutal brute brutes bubble bubbled bubbles bubbling bubbly buck bucked bucket
buckets bucking buckle buckled buckles buckling bucks bud budded buddies budding buddy budge budged
budges budget budgets budging buds buffalo buffalos buffer buffers buffet buffets bug bugged buggies
bugging buggy bugle bugles bugs build builder builders building builds built bulb bulbs bulge bulged
bulges bulging bulk bulky bull bulldog bulldogs bullet bullets bullfrog bullhorn bullied bullies
bullock bullocks bullring bulls bully bullying bumble bumbled bumbles bumbling bump bumped bumper
bumpers bumping bumps bumpy bun bunch bunched bunches bunching bundle bundled bundles bundling bung
bungle bungled bungles bungling bungs bunk bunked bunker bunkers bunking bunks bunnies bunny buns
bunting buntings buoy buoys burden burdens bureau bureaus burger burgers burglar burglars buried
buries burly burn burned burner burners burning burns burnt burp burped burping burps burr burrito
burritos burrow burrowed burrows burrs burst bursting bursts bury burying bus buses bush bushes
bushy busier busiest busily bust bustle bustled bustles bustling busts busy but butcher butchers
butler butlers butter buttered butters button buttoned buttons buy buyer buyers buying buys buzz
buzzard buzzards buzzed buzzer buzzers buzzes buzzing by bye bygone byte bytes
cab cabbage cabbages cabin cabinet cabinets cabins cable cables cabs cache caches cackle cackled
cackles cackling cacti cactus cactuses cad cadence cadences cadet cadets cads cafe cafes cage caged
cages caging cake caked cakes caking calf call called caller callers calling calls calm calmed
calmer calmest calming calmly calms calorie calories calves cam came camel camels cameo cameos
camera cameras camp camped camper campers campfire camping camps campsite campus campuses cams can
canal canals canaries canary cancel candid candies candle candles candy cane caned canes caning
cannon cannons cannot canoe canoes canopies canopy cans canteen canteens canter cantered canters
canvas canvases canyon canyons cap capable cape caper capers capes capital capitals capped capping
caps capsule capsules captain captains captive captives captor captors capture captured captures car
carafe carafes caramel carat carats caravan caravans carbon carcass card cardigan cards care cared
career careers carefree careful careless cares cargo caring carnival carol carols carp carpet
carpets carport carports carps carried carrier carriers carries carrot carrots carry carrying cars
cart carted cartel cartels carting carton cartons cartoon cartoons carts carve carved carver carvers
carves carving cascade cascades case cased cases cash cashed cashes cashew cashews cashier cashiers
cashing casing casino casinos cask casket caskets casks cast casting castle castles casts casual cat
catalog catalogs catcall catcalls catch catcher catchers catches catching catchy catfish catnap
catnaps catnip cats cattle catty catwalk catwalks caught cause caused causes causing caution
cautions cave caved cavern caverns caves caving cavities cavity caw cawed cawing caws cease ceased
ceases ceasing cedar cedars cede ceded cedes ceding ceiling ceilings celery cell cellar cellars
cello cellos cells cement cements cent center centers central cents century cereal cereals certain
chafe chafed chafes chaff chafing chain chained chaining chains chair chairs chalk chalked chalking
chalks chalky champ champed champing champs chance change changed changes changing channel channels
chant chanted chanting chants chaos chap chapel chapels chaps chapter chapters char chard chards
charge charged charges charging chariot chariots charity charm charmed charmer charmers charming
charms charred charring chars chart charted charter charters charting charts chase chased chaser
chasers chases chasing chasm chasms chat chats chatted chatter chatters chatting chatty cheap
cheapen cheapens cheaper cheapest cheaply cheat cheated cheating cheats check checked checking
checkout checks cheek cheeks cheeky cheer cheered cheering cheers cheery cheese cheeses cheesy
cheetah cheetahs chef chefs chemist chemists cherish cherries cherry chess chest chestnut chests
chew chewed chewing chews chewy chick chicken chickens chicks chide chided chides chiding chief
chiefly chiefs child children chili chill chilled chilling chills chilly chime chimed chimes chiming
chimney chimneys chimp chimps chin china chins chip chipmunk chipped chipping chips chirp chirped
chirping chirps chirpy chisel chiseled chisels chive chives choice choir choirs choke choked chokes
choking chomp chomped chomping chomps choose chooses choosing chop chopped chopping choppy chops
chord chords chore chores chorus choruses chose chosen chow chowder chowders chronic chubby chuck
chucked chucking chuckle chuckled chuckles chucks chug chugged chugging chugs chunk chunks chunky
church churches churn churned churning churns chute chutes cider ciders cigar cigars cinder cinders
cinema cinemas circle circled circles circling circuit circuits circus circuses cite cited cites
cities citing citizen citizens city civic civil civilly clack clad claim claimed claiming claims
clam clammy clamp clamped clamping clamps clams clan clang clanged clanging clangs clank clanked
clanking clanks clans clap clapped clapping claps clash clashed clashes clashing clasp clasped
clasping clasps class classed classes classic classing classy clatter clatters clause clauses claw
clawed clawing claws clay clays clean cleaned cleaner cleaners cleanest cleaning cleanly cleans
clear cleared clearer clearest clearing clearly clears cleaver cleavers clef clefs clench clenched
clenches clerk clerks clever cleverer click clicked clicking clicks client clients cliff cliffs
climate climates climb climbed climber climbers climbing climbs clinch clinched clinches cling
clinging clings clingy clinic clinics clink clinked clinking clinks clip clipped clipper clippers
clipping clips cloak cloaked cloaking cloaks clock clocked clocking clocks clod clods clog clogged
clogging clogs clone cloned clones cloning close closed closely closer closes closest closet closets
closing closure closures clot cloth clothe cloths clots cloud clouded clouding clouds cloudy clove
clover clovers cloves clown clowned clowning clowns club clubbed clubbing clubroom clubs cluck
clucked clucking clucks clue clues clump clumped clumping clumps clumsy clung cluster clusters
clutch clutched clutches clutter clutters coach coached coaches coaching coal coals coarse coast
coasted coaster coasters coasting coasts coat coated coating coatrack coats coax coaxed coaxes
coaxing cob cobble cobbled cobbler cobblers cobbles cobbling cobra cobras cobs cobweb cobwebs
cockatoo cockpit cockpits cocky cocoa coconut coconuts cocoon cocoons cod coddle coddled coddles
coddling code coded codes coding cods coffee coffees coffer coffers coffin coffins cog cogs coil
coiled coiling coils coin coined coining coins cola colas cold colder coldest coldly collar collars
collect collects college colleges colon colonies colons colony color colored coloring colors colt
colts column columns comb combat combats combed combine combined combines combing combs come
comedies comedy comely comes comet comets comfort comforts comfy comic comical comics coming comma
command commands commend commends comment comments commit commits common commute commuted commutes
compact company compare compared compares compass compete competed competes compile compiled
compiles complex complied complies comply compose composed composes compost composts compute
computed computes con conceal conceals concept concepts concern concerns concert concerts conch
conches concise condemn condemns condor condors conduct conducts cone cones confess confide confided
confides confirm confirms conform conforms confuse confused confuses conjure conjured conjures
conker conkers connect connects conned conning conquer conquers cons consent consents consist
consists console consoled consoles consul consuls consult consults consume consumed consumes contact
contacts contain contains contend contends content contents contest contests context contexts
contour contours control convent convents convert converts convey conveyed conveys convict convicts
convoy convoys coo cooed cooing cook cookbook cooked cooker cookers cookie cookies cooking cookout
cookouts cooks cool cooled cooler coolers coolest cooling coolly cools coop coops coos coot coots
cop cope coped copes copied copier copiers copies coping copious copped copper coppers copping cops
copy copycat copycats copying coral corals cord cordial cords core cores cork corked corking corks
corn corncob corncobs corner cornered corners corns corny coronet coronets correct corrects corsair
corsairs corset corsets cosmetic cosmos cost costing costly costs costume costumes cot cots cottage
cottages cotton cottons couch couches cougar cougars cough coughed coughing coughs could council
councils count counted counter counters counties counting country counts county coup couple couples
coupon coupons coups courage courier couriers course courses court courted courting courts cousin
cousins cove coven covens cover covered covering covers coves covet coveted coveting covets cow
coward cowards cowbell cowbells cowboy cowboys cowed cower cowered cowering cowers cowgirl cowgirls
cowhand cowhands cowing cows cowshed cowsheds cowslip cowslips coy coyer coyest coyote coyotes cozy
crab crabs crack cracked cracker crackers cracking crackle crackled crackles cracks cradle cradled
cradles cradling craft crafted crafting crafts crafty crag crags cram crammed cramming cramp cramped
cramping cramps crams crane craned cranes craning crank cranked cranking cranks cranky crannies
cranny crash crashed crashes crashing crass crate crater craters crates crave craved craves craving
crawl crawled crawling crawls crayon crayons craze crazes crazy creak creaked creaking creaks creaky
cream creamed creaming creams creamy crease creased creases creasing create created creates creating
creator creators credit credited credits creed creeds creek creeks creep creeper creepers creeping
creeps creepy cremate cremated cremates crepe crepes crept crest crests crevice crevices crew crews
crib cribs cricket crickets cried cries crime crimes crimson cringe cringed cringes cringing crinkle
crinkled crinkles crisp crisper crispest crispy critic critics croak croaked croaking croaks crock
crocks crook crooked crooks croon crooned crooning croons crop cropped cropping crops cross crossed
crosser crosses crossest crossing crouch crouched crouches crouton croutons crow crowbar crowbars
crowd crowded crowding crowds crowed crowing crown crowned crowning crowns crows crucial crude cruel
cruelly cruelty cruise cruised cruiser cruisers cruises cruising crumb crumble crumbled crumbles
crumbs crumpet crumpets crumple crumpled crumples crunch crunched crunches crusade crusades crush
crushed crushes crushing crust crusts crusty crutch crutches crux cry crying crypt crypts crystal
crystals cub cube cubes cubicle cubicles cubs cuckoo cuckoos cud cuddle cuddled cuddles cuddling
cuddly cue cued cues cuff cuffs cuing cull culled culling culls culprit culprits cult cults culture
cultures cunning cup cupboard cupcake cupcakes cups cur curable curator curators curb curbed curbing
curbs curd curdle curdled curdles curdling curds cure cured cures curfew curfews curing curious curl
curled curler curlers curling curls curly current currents curries curry curs curse cursed curses
cursing cursor cursors curt curtail curtails curtain curtains curtsy curve curved curves curving
curvy cushion cushions cushy cusp cusps custard custards custom customs cut cutback cutbacks cute
cuter cutest cutlass cutlet cutlets cutout cutouts cuts cutter cutters cutting cycle cycled cycles
cycling cyclist cyclists cyclone cyclones cymbal cymbals
dab dabbed dabbing dabble dabbled dabbles dabbling dabs dad daddies daddy dads daft dagger daggers
daily dainty dairies dairy dais daisies daisy dale dales dam damage damaged damages damaging dame
dames dammed damming damp damped dampen dampened dampens damper dampest damping damps dams damsel
damsels dance danced dancer dancers dances dancing dandies dandy danger dangers dangle dangled
dangles dangling dank dapper dare dared dares daring dark darken darkened darkens darker darkest
darkly darkness darkroom darling darn darned darning darns dart darted darting darts dash dashed
dashes dashing data date dated dates dating dawn dawned dawning dawns day daybreak daydream daylight
daylong days daytime daze dazed dazes dazing dazzle dazzled dazzles dazzling deacon deacons dead
deadline deadlock deadly deaf deal dealer dealers dealing deals dealt dear dearer dearest dearly
death deathly deaths debate debated debates debating debt debtor debtors debts decade decades decay
decayed decaying decays deceive deceived deceives decent decide decided decides deciding decimal
decimals deck decked deckhand decking decks declare declared declares decline declined declines
decode decoded decodes decoding decoy decoys deed deeds deem deemed deeming deems deep deepen
deepened deepens deeper deepest deeply deer default defaults defeat defeated defeats defect defects
defend defended defends defense defenses defiant defied defies define defined defines defining
deflate deflated deflates deflect deflects deform deformed deforms deft deftly defy defying degree
degrees delay delayed delaying delays delete deleted deletes deleting deli delight delights delis
deliver delivers dell dells delta deltas delude deluded deludes deluding deluge deluges delve delved
delves delving demand demanded demands demo demon demons demos den denied denies denote denoted
denotes denoting dens dense densely denser densest dent dental dented denting dentist dentists dents
deny denying depart departed departs depend depended depends depict depicted depicts deplete
depleted depletes deport deported deports deposit deposits depot depots deprive deprived deprives
depth depths deputies deputy derail derailed derails derive derived derives deriving descend
descends desert deserted deserts deserve deserved deserves design designed designs desire desired
desires desiring desk desks despair despairs despise despised despises dessert desserts destroy
destroys detach detached detaches detail detailed details detain detained detains detect detected
detects deter develop develops device devices devil devils devious devise devised devises devising
devote devoted devotes devoting devour devoured devours devout dew dial dialect dialects dialed
dialing dials diamond diamonds diaries diary dice diced dices dicing dictate dictated dictates did
die died dies diet diets differ differed differs dig digest digested digests digger diggers digging
digit digits dignity digs dilute diluted dilutes diluting dim dime dimes dimly dimmed dimmer dimmest
dimming dimple dimples dims din dine dined diner diners dines dinghies dinghy dingo dingos dingy
dining dinner dinners dip diploma diplomas dipped dipper dippers dipping dips dipstick dire direct
directed directs dirt dirtier dirtiest dirty disarm disarmed disarms disc discard discards disco
discos discs disease diseases dish dishes dishpan dishpans disk disks dislike disliked dislikes
dismal dismay dismiss display displays dispose disposed disposes dispute disputed disputes distant
distinct distort distorts disturb disturbs ditch ditched ditches ditching diva divas dive diver
divers dives divide divided divides dividing divine diving dizzy do doable dock docked docking docks
dockyard doctor doctors dodge dodged dodges dodging dodo dodos doe does dog doghouse dogs dogwood
doing dole doled doles doling doll dollar dollars dolls dolphin dolphins dolt dolts domain domains
dome domes don donate donated donates donating done donkey donkeys donned donning donor donors dons
donut donuts doodle doodled doodles doodling doom doomed dooming dooms door doorbell doorknob
doormat doormats doornail doorpost doors doorstep doorstop doorway doorways dorm dorms dose dosed
doses dosing dot dote doted dotes doting dots dotted dotting double doubled doubles doubling doubly
doubt doubted doubting doubts dough doughnut doughs dour douse doused douses dousing dove doves
dovetail dowdy down downcast downfall downhill download downpour downside downtown downward downwind
downy doze dozed dozen dozens dozes dozing drab draft drafted drafting drafts drag dragged dragging
dragnet dragnets dragon dragons drags drain drained draining drains drake drakes drama dramas drank
drape draped drapes draping drastic draw drawback drawer drawers drawing drawings drawl drawled
drawling drawls drawn draws dread dreaded dreading dreads dream dreamed dreamer dreamers dreaming
dreams dreamt dreamy dreary dredge dredged dredges dredging drench drenched drenches dress dressed
dresser dressers dresses dressing drew dribble dribbled dribbles dried drier dries driest drift
drifted drifter drifters drifting drifts drill drilled driller drillers drilling drills drink
drinker drinkers drinking drinks drip dripped dripping drips drive driven driver drivers drives
driveway driving drizzle drizzled drizzles droll drone droned drones droning drool drooled drooling
drools droop drooped drooping droops drop droplet droplets dropped dropping drops drove drown
drowned drowning drowns drowsy drum drumbeat drummed drummer drummers drumming drums drunk dry dryer
dryers drying dual dub dubbed dubbing dubs duchess duck ducked ducking duckling ducks duct ducts dud
dude dudes duds due duel dueled dueling duels duet duets dugout dugouts duke dukes dull duller
dullest duly dumbbell dummies dummy dump dumped dumping dumpling dumps dunce dunces dune dunes
dungeon dungeons dunk dunked dunking dunks duo duos dupe duped dupes duping durable during dusk
dusky dust dustbin dustbins dusted duster dusters dusting dustpan dustpans dusts dusty duties
dutiful duty duvet duvets dwarf dwarfed dwarfing dwarfs dwell dwelling dwells dwelt dye dyed dyeing
dyes dying dynamic dynamo dynamos
each eager eagerly eagle eagles ear eardrum eardrums earful earfuls earl earlier earliest earlobe
earlobes earls early earmark earmarks earmuff earmuffs earn earned earnest earning earns earplug
earplugs earring earrings ears earshot earth earths earthy earwig earwigs ease eased easel easels
eases easier easiest easily easing east eastern easy eat eatable eaten eater eaters eating eats ebb
ebbed ebbing ebbs ebony echo echoed echoes echoing eclipse eclipses ecology economy edge edged edges
edging edgy edit edited editing edition editions editor editors edits educate educated educates eel
eels eerie effect effects effort efforts egg eggcup eggcups egged egging eggplant eggs eggshell ego
egret egrets eight eighth eights eighty either eke eked ekes eking elapse elapsed elapses elapsing
elastic elbow elbows elder elderly elders eldest elect elected electing elects elegant elegies elegy
element elements elephant eleven elf elfin elite elk elks elm elms elope eloped elopes eloping else
elude eluded eludes eluding elves email emailed emailing emails embark embarked embarks embassy
ember embers emblem emblems embrace embraced embraces emerald emeralds emerge emerged emerges
emerging eminent emit emotion emotions emperor emperors empire empires employ employed employs
emptied empties empty emptying emu emulate emulated emulates emus enable enabled enables enabling
enact enacted enacting enacts encase encased encases encasing enchant enchants enclose enclosed
encloses encore end endear endeared endears ended endgame endgames ending endings endless endow
endowed endowing endows ends endure endured endures enduring enemies enemy energy enfold enfolded
enfolds enforce enforced enforces engage engaged engages engaging engine engines engrave engraved
engraves engulf engulfed engulfs enigma enigmas enjoy enjoyed enjoying enjoys enlarge enlarged
enlarges enlist enlisted enlists enough enrage enraged enrages enraging enrich enriched enriches
ensue ensued ensues ensuing ensure ensured ensures ensuring entail entailed entails enter entered
entering enters entice enticed entices enticing entire entities entitle entitled entitles entity
entries entry envied envies envious envoy envoys envy envying epic epics episode episodes epoch
epochs equal equaled equaling equally equals equator equators equip era eras erase erased erases
erasing ere erode eroded erodes eroding err errand errands erred erring error errors errs erupt
erupted erupting erupts escape escaped escapes escaping escort escorted escorts essay essays essence
estate estates esteem esteemed esteems etch etched etches etching eternal ethical evade evaded
evades evading eve even evening evenings evenly event events ever every everyday everyone eves evict
evicted evicting evicts evident evil evoke evoked evokes evoking ewe ewes exact exactly exalt
exalted exalting exalts exam examine examined examines example examples exams exceed exceeded
exceeds excel except excess excite excited excites exciting exclaim exclaims exclude excluded
excludes excuse excused excuses excusing execute executed executes exert exerted exerting exerts
exhale exhaled exhales exhaling exhaust exhausts exhibit exhibits exile exiled exiles exiling exist
existed existing exists exit exited exiting exits exotic expand expanded expands expect expected
expects expel expert experts expire expired expires expiring explain explains explode exploded
explodes exploit exploits explore explored explores export exported exports expose exposed exposes
exposing express extend extended extends extent extinct extra extract extracts extras extreme eye
eyeball eyeballs eyebrow eyebrows eyed eyeful eyefuls eyeing eyelash eyelet eyelets eyelid eyelids
eyes eyesight eyesore eyesores
fable fabled fables fabric fabrics face faced faces facet facets facial facing fact factor factors
factory facts fad fade faded fades fading fads fail failed failing fails failure failures faint
fainted fainter faintest fainting faintly faints fair fairer fairest fairies fairly fairness fairs
fairway fairways fairy faith faiths fake faked fakes faking falcon falcons fall fallen falling falls
false falter faltered falters fame families family famine famous fan fanatic fanatics fancies fancy
fanfare fanfares fang fangs fanned fanning fans fantasy far fare fares farewell farm farmed farmer
farmers farmhand farming farmland farms farmyard fashion fashions fast fasten fastened fastens
faster fastest fat fatal fate fates father fathers fathom fathomed fathoms fatigue fatigues fatter
fattest fatty faucet faucets fault faulted faulting faults favor favored favoring favors fawn fawned
fawning fawns fax faxed faxes faxing faze fazed fazes fazing fear feared fearful fearing fearless
fears feast feasted feasting feasts feat feather feathers feats feature features fed federal fedora
fedoras fee feeble feed feedback feeder feeders feeding feeds feel feeler feelers feeling feelings
feels fees feet feline fell felled felling fellow fellows fells felt fen fence fenced fences fencing
fend fended fender fenders fending fends fens feral fern ferns ferret ferrets ferried ferries ferry
ferrying fertile fervent festive festoon festoons fetch fetched fetches fetching feud feuds fever
few fewer fib fiber fibers fibs fickle fiction fictions fiddle fiddled fiddler fiddlers fiddles
fiddling fidget fidgeted fidgets field fielded fielding fields fiend fiends fierce fiercer fiercest
fiery fiesta fiestas fife fifes fifteen fifth fifties fifty fig fight fighter fighters fighting
fights figs figure figured figures figuring file filed files filing fill filled fillet fillets
fillies filling fillings fills filly film filmed filming films filter filtered filters filth filthy
fin final finale finales finally finals finance financed finances finch finches find finder finders
finding finds fine fined finer fines finest finger fingers fining finish finished finishes finite
fins fir fire firearm firearms fireball firebird fired firefly fireman fires fireside firewall
firewood firework firing firm firmer firmest firmly firs first fish fishbowl fishcake fished fishes
fishhook fishing fishnet fishnets fishtail fishy fist fists fit fitness fits fitted fitter fittest
fitting five fives fix fixed fixes fixing fixture fixtures fizz fizzed fizzes fizzing fizzle fizzled
fizzles fizzling fizzy fjord fjords flab flabby flag flagged flagging flagon flagons flagpole flags
flagship flail flailed flailing flails flair flak flake flaked flakes flaking flaky flame flamed
flames flaming flamingo flank flanked flanking flanks flannel flannels flap flapped flapper flappers
flapping flaps flare flared flares flaring flash flashed flashes flashing flashy flask flasks flat
flatfish flatly flatten flattens flatter flatters flattest flaunt flaunted flaunts flavor flavors
flaw flaws flax flea fleas fleck flecks fled flee fleece fleeces fleeing flees fleet fleets flesh
flew flex flexed flexes flexing flick flicked flicker flickers flicking flicks flier fliers flies
flight flights flimsy flinch flinched flinches fling flinging flings flint flints flip flipped
flipper flippers flipping flips flirt flirted flirting flirts flit flits flitted flitting float
floated floater floaters floating floats flock flocked flocking flocks floe floes flood flooded
flooding floods floor floored flooring floors flop flopped flopping floppy flops flora floral floss
flossed flosses flossing flour flourish flours flout flouted flouting flouts flow flowed flower
flowered flowers flowing flown flows flu flue fluent flues fluff fluffed fluffing fluffs fluffy
fluid fluids fluke flukes flung flurries flurry flush flushed flushes flushing fluster flusters
flute flutes flutter flutters flux fly flyer flyers flying flywheel foal foals foam foamed foaming
foams foamy focal focus focused focuses focusing foe foes fog fogged fogging foggy foghorn foghorns
fogs foil foiled foiling foils fold folded folder folders folding folds foliage folio folios folk
folklore folks follies follow followed follower follows folly fond fonder fondest fondly fondness
font fonts food foods fool fooled fooling foolish fools foot footage football footfall foothill
foothold footless footman footnote footpath footrest footsore footstep footwear footwork for forage
foraged forages foraging foray forays forbid force forced forces forcing ford forded fording fords
fore forearm forearms forecast forehand forehead foreign forest forests forever forge forged forges
forget forgets forging forgive forgives forgo forgot fork forklift forks forlorn form formal format
formats formed former forming forms formula formulas forsake fort forte forth forts fortune fortunes
forty forum forums forward fossil fossils foster fostered fosters fought foul fouled fouling fouls
found founded founder founders founding founds fountain four fours fourth fowl fowls fox foxes
foxglove foxhole foxholes foxhound foxtrot foxtrots foxy foyer foyers fraction fragile frail frame
framed frames framing frank frankly frantic fraud frauds fray frays freak freaks freckle freckles
free freed freedom freeing freely frees freeway freeways freeze freezer freezers freezes freezing
freight frenzy fresh freshen freshens fresher freshest freshly fret frets fretted fretting friar
friars fridge fridges fried friend friends fries frighten frill frills frilly fringe fringes frisk
frisked frisking frisks frisky fritter fritters fro frock frocks frog frogs from frond fronds front
fronted fronting fronts frost frosted frosting frosts frosty froth frothed frothing froths frothy
frown frowned frowning frowns froze frozen frugal fruit fruits fruity fry frying fudge fudged fudges
fudging fuel fueled fueling fuels fulfill fulfills full fuller fullest fully fumble fumbled fumbles
fumbling fume fumed fumes fuming fun fund funded funding funds funeral funerals fungi fungus funnel
funnels funnier funniest funny fur furious furnace furnaces furnish furrow furrows furry furs
further fury fuse fused fuses fusing fuss fussed fusses fussing fussy futile future futures fuzz
fuzzy
gable gables gadget gadgets gag gagged gagging gags gain gained gainful gaining gains gait gaits gal
gala galas galaxies galaxy gale gales gall gallant gallery galley galleys gallon gallons gallop
galloped gallops gals gambit gambits gamble gambled gambler gamblers gambles gambling game gamer
gamers games gander ganders gang gangs gangway gangways gannet gannets gap gape gaped gapes gaping
gapped gapping gaps garage garages garb garbage garden gardened gardens gargle gargled gargles
gargling garland garlands garlic garment garments garnet garnets garret garrets garter garters gas
gases gash gashed gashes gashing gasket gaskets gasp gasped gasping gasps gate gatepost gates
gateway gateways gather gathered gathers gaudy gauge gauged gauges gauging gaunt gauze gave gavel
gavels gawk gawked gawking gawks gaze gazebo gazebos gazed gazelle gazelles gazes gazette gazettes
gazing gear geared gearing gears gecko geckos geese gel gelled gelling gels gem gems gender genders
gene general generals generic genes genial genie genies genius geniuses genre genres gentle gentler
gentlest gently genuine gerbil gerbils germ germs gesture gestures get gets getting geyser geysers
ghastly ghost ghostly ghosts ghoul ghouls giant giants gibbon gibbons giddy gift gifted gifts gig
giggle giggled giggles giggling gigs gild gill gills gilt gimmick gimmicks gin ginger gingerly
gingers gins giraffe giraffes gird girded girder girders girding girdle girdles girds girl girls
girth gist give given giver givers gives giving glacier glaciers glad gladden gladdens gladder
gladdest glade glades gladly glamour glance glanced glances glancing gland glands glare glared
glares glaring glass glasses glassy glaze glazed glazes glazing gleam gleamed gleaming gleams glean
gleaned gleaning gleans glee gleeful glen glens glib glide glided glider gliders glides gliding
glimmer glimmers glimpse glimpses glint glinted glinting glints glisten glistens glitter glitters
gloat gloated gloating gloats glob global globe globes globs gloom gloomy glories glorious glory
gloss glossy glove gloves glow glowed glowing glows glue glued glues gluing glum glutton gluttons
gnat gnats gnaw gnawed gnawing gnaws gnome gnomes gnu gnus go goad goaded goading goads goal
goalpost goals goat goats gobble gobbled gobbles gobbling goblet goblets goblin goblins god goddess
godly gods godson godsons goes goggles going gold golden goldfish goldmine golf golfer golfers
gondola gondolas gone gong gongs goo good goodbye goodie goodies goodness goods goodwill gooey goofy
goon goons goose gopher gophers gore gored gores gorge gorged gorges gorging gorilla gorillas goring
gory gosling goslings gossip gossiped gossips got gouge gouged gouges gouging gourd gourds gourmet
govern governed governs gown gowns grab grabbed grabbing grabs grace graced graces gracing grade
graded grades grading gradual graft grafted grafting grafts grail grails grain grains gram grammar
grammars grams grand grander grandest grandly grandma grandmas grandpa grandpas grannies granny
grant granted granting grants grape grapes graph graphs grapple grappled grapples grasp grasped
grasping grasps grass grasses grassy grate grated grater graters grates grating grave gravel gravely
graver graves gravest gravity gravy gray graze grazed grazes grazing grease greased greases greasing
greasy great greater greatest greatly greed greedy green greener greenest greens greet greeted
greeting greets grew grey grid griddle griddles grids grief grieve grieved grieves grieving griffin
griffins grill grilled grilling grills grim grimace grimaces grime grimly grimmer grimmest grimy
grin grind grinder grinders grinding grinds grinned grinning grins grip gripe griped gripes griping
gripped gripping grips grit grits gritty grizzly groan groaned groaning groans grocer grocers groggy
groom groomed grooming grooms groove grooves groovy gross grosser grossest grotto grottos ground
grounds group grouped grouping groups grouse grouses grove grovel groveled grovels groves grow
grower growers growing growl growled growling growls grown grows growth growths grub grubby grubs
grudge grudged grudges grudging gruel gruff grumble grumbled grumbles grumpy grunt grunted grunting
grunts guard guarded guarding guards guess guessed guesses guessing guest guests guide guided guides
guiding guild guilds guile guilt guilty guise guises guitar guitars gulch gulches gulf gulfs gull
gullies gulls gully gulp gulped gulping gulps gum gumball gumballs gumdrop gumdrops gummed gumming
gummy gums gun gunner gunners guns guppies guppy guru gurus gush gushed gushes gushing gust gusto
gusts gusty gut guts gutted gutter gutters gutting guy guys guzzle guzzled guzzles guzzling gym gyms
ha habit habitat habits hack hacked hacking hacks had haddock haddocks hag haggle haggled haggles
haggling hags hail hailed hailing hails hair hairball hairband haircut haircuts hairline hairnet
hairnets hairpin hairpins hairs hairy hale half halfway halibut halibuts hall hallmark halls hallway
hallways halo halos halt halted halter halters halting halts halves ham hamlet hamlets hammer
hammered hammers hammock hammocks hamper hampered hampers hams hamster hamsters hand handbag
handbags handball handbell handbook handcart handcuff handed handful handfuls handhold handing
handle handled handler handlers handles handling handmade handout handouts handrail hands handsaw
handsaws handset handsets handsome handy hang hangar hangars hanger hangers hanging hangout hangouts
hangs happen happened happens happier happiest happily happy harass harassed harasses harbor harbors
hard hardback harden hardened hardens harder hardest hardly hardship hardware hardwood hardy hare
hares harm harmed harmful harming harmless harmony harms harness harp harped harping harpoon
harpoons harps harsh harsher harshest harshly hart harts harvest harvests has hash haste hasten
hastened hastens hastily hasty hat hatband hatbands hatbox hatboxes hatch hatched hatches hatchet
hatchets hatching hate hated hateful hates hath hating hatless hatpin hatpins hats hatter hatters
haul hauled hauling hauls haunch haunches haunt haunted haunting haunts have haven havens having
havoc hawk hawks hay haystack hazard hazards haze hazel hazelnut hazels hazier haziest hazy he head
headache headband headed header headers heading headings headlamp headland headless headline
headlock headlong headrest headroom heads headset headsets headway headwind heady heal healed healer
healers healing heals health healthy heap heaped heaping heaps hear heard hearing hears heart
hearten heartens hearth hearths hearts hearty heat heated heater heaters heath heaths heating heats
heave heaved heaven heavenly heavens heaves heavier heaviest heavily heaving heavy hedge hedged
hedgehog hedgerow hedges hedging heed heeded heeding heeds heel heels heft hefty height heights heir
heirs held hell hello helm helmet helmets helms help helped helper helpers helpful helping helpings
helpless helps hem hemmed hemming hemp hems hen hence hens her herald heralds herb herbs herd herded
herding herds here hereby herein hermit hermits hero heroes heroic heroine heroines heron herons
herring herrings hers herself hew hewed hewing hewn hews hex hexagon hexagons hexes hey hi hiccup
hiccups hidden hide hideous hides hiding high higher highest highland highly highness highway
highways hijack hijacked hijacks hike hiked hiker hikers hikes hiking hill hills hillside hilltop
hilltops hilly hilt him himself hind hinder hindered hinders hinds hinge hinged hinges hinging hint
hinted hinting hints hip hippo hippos hips hire hired hires hiring his hiss hissed hisses hissing
history hit hitch hitched hitches hitching hits hitting hive hives hoard hoarded hoarding hoards
hoarse hoary hoax hoaxes hob hobbies hobble hobbled hobbles hobbling hobby hobs hoe hoes hog hogs
hogwash hoist hoisted hoisting hoists hold holder holders holding holds hole holes holiday holidays
hollies hollow hollows holly holy home homeland homeless homely homemade homes homesick hometown
homeward homework hone honed hones honest honesty honey honeys honing honk honked honking honks
honor honored honoring honors hood hooded hoodie hoodies hooding hoods hoof hoofbeat hook hooked
hooking hooks hoop hoops hooray hoot hooted hooting hoots hooves hop hope hoped hopeful hopeless
hopes hoping hopped hopper hoppers hopping hops horde hordes horizon horn hornet hornets horns
horrid horse horsefly horses hose hosed hoses hosing host hosted hostel hostels hostess hostile
hosting hosts hot hotbed hotbeds hotdog hotdogs hotel hotels hothouse hotline hotlines hotpot
hotpots hotshot hotshots hotter hottest hound hounded hounding hounds hour hourly hours house housed
housefly houses housing hovel hovels hover hovered hovering hovers how however howl howled howling
howls hub hubcap hubcaps hubs huddle huddled huddles huddling hue hues huff huffed huffing huffs hug
huge hugely huger hugest hugged hugging hugs hulk hulks hull hulls hum human humane humans humble
humbler humblest humbly humid hummed humming humor hump humps hums hunch hunches hundred hung hunger
hungry hunk hunks hunt hunted hunter hunters hunting hunts hurdle hurdled hurdler hurdlers hurdles
hurdling hurl hurled hurling hurls hurried hurries hurry hurrying hurt hurtful hurting hurtle
hurtled hurtles hurtling hurts husband husbands hush hushed hushes hushing husk huskies husks husky
hustle hustled hustles hustling hut hutch hutches huts hydrant hydrants hyena hyenas hymn hymns hype
i ice iceberg icebergs icebox iceboxes icecap icecaps iced ices icicle icicles icier iciest icing
icings icon icons icy idea ideal ideally ideas idiom idioms idle idled idles idling idly idol idols
if igloo igloos ignite ignited ignites igniting ignore ignored ignores ignoring ilk ill illegal
illness image images imagine imagined imagines immense immerse immersed immerses imp impact impacts
impair impaired impairs impart imparted imparts implied implies implore implored implores imply
implying import imported imports impose imposed imposes imposing impress improve improved improves
imps impulse impulses in inborn inbound inch inched inches inching incite incited incites inciting
incline inclined inclines include included includes income incomes indeed indent indented indents
index indexed indexes indexing indigo indoor indoors induce induced induces inducing indulge
indulged indulges inept inert inertia infant infants infect infected infects infer infest infested
infests inflate inflated inflates inform informed informs inhale inhaled inhales inhaling inherit
inherits initial inject injected injects injure injured injures injuries injuring injury ink inked
inking inkpot inkpots inks inkwell inkwells inky inland inlet inlets inmate inmates inn inner inns
input inputs inquire inquired inquires inquiry insect insects insert inserted inserts inside insides
insight insights insist insisted insists insole insoles inspect inspects inspire inspired inspires
install installs instant instants instead instep insteps insult insulted insults intact intake
intakes integer integers intend intended intends intense intent intents intern interns into invade
invaded invades invading invent invented invents inverse invest invested invests invite invited
invites inviting invoke invoked invokes invoking involve involved involves inward ion ions iota
irate ire iris irises irk irked irking irks irksome iron ironed ironing irons irony is island
islands isle isles isolate isolated isolates issue issued issues issuing it itch itched itches
itching itchy item items its itself ivies ivories ivory ivy
jab jabbed jabbing jabs jack jackal jackals jackdaw jackdaws jacket jackets jackpot jackpots jacks
jade jagged jaguar jaguars jail jailed jailing jails jam jamb jambs jammed jamming jams jangle
jangled jangles jangling janitor janitors jar jarred jarring jars jaunt jaunts jaunty javelin
javelins jaw jawbone jawbones jaws jay jays jazz jazzy jealous jeans jeep jeeps jeer jeered jeering
jeers jellies jelly jerky jersey jerseys jest jested jester jesters jesting jests jet jets jetted
jetties jetting jetty jewel jewels jiffy jig jiggle jiggled jiggles jiggling jigs jigsaw jigsaws
jilt jilted jilting jilts jingle jingled jingles jingling jinx jinxed jinxes jinxing job jobless
jobs jockey jockeys jog jogged jogger joggers jogging jogs join joined joiner joiners joining joins
joint joints joke joked joker jokers jokes jokester joking jolly jolt jolted jolting jolts jostle
jostled jostles jostling jot jots jotted jotting journal journals journey journeys joust jousted
jousting jousts jovial joy joyful joyous joyride joyrides joys jubilee jubilees judge judged judges
judging jug juggle juggled juggler jugglers juggles juggling jugs juice juices juicy jumble jumbled
jumbles jumbling jumbo jump jumped jumper jumpers jumping jumps jumpy jungle jungles junior juniors
juniper junipers junk juries juror jurors jury just justice justify jut
kale kayak kayaks kazoo kazoos kebab kebabs keel keels keen keener keenest keenly keep keeper
keepers keeping keeps keg kegs kelp kennel kennels kept kernel kernels kestrel kestrels ketchup
kettle kettles key keyboard keyed keyhole keyholes keying keynote keynotes keypad keypads keys
keystone keyword keywords khaki kick kickback kicked kicker kickers kicking kicks kid kidded kidding
kidney kidneys kids kill killed killer killers killing kills kiln kilns kilo kilos kilt kilts kimono
kimonos kin kind kinder kindest kindle kindled kindles kindling kindly kindness kindred king kingdom
kingdoms kingpin kingpins kings kink kinks kinship kinships kiosk kiosks kipper kippers kiss kissed
kisses kissing kit kitchen kitchens kite kites kith kits kitten kittens kitties kitty kiwi kiwis
knack knacks knave knaves knead kneaded kneading kneads knee kneecap kneecaps kneel kneeling kneels
knees knelt knew knife knight knights knit knits knitted knitting knives knob knobs knock knocked
knocking knocks knoll knolls knot knots knotted knotting knotty know knowing known knows knuckle
knuckles koala koalas
lab label labeled labeling labels labor labored laborer laborers laboring labors labs lace laced
laces lacing lack lacked lacking lacks lacy lad ladder ladders ladies ladle ladled ladles ladling
lads lady ladybird ladybug ladybugs lag lager lagers lagged lagging lagoon lagoons lags laid lain
lair lairs lake lakes lakeside lamb lambs lame lament laments lamp lamppost lamps lance lances land
landed landfall landfill landing landlady landless landline landlord landmark lands landward lane
lanes lank lanky lantern lanterns lanyard lap lapdog lapdogs lapel lapels lapped lapping laps lapse
lapsed lapses lapsing laptop laptops larch larches lard larded larder larders larding lards large
largely larger largest lark larks larva lasagna lasagnas laser lasers lash lashed lashes lashing
lass lasses lasso lassos last lasted lasting lasts latch latched latches latching late lately latent
later latest lathe lathes latter lattice lattices laud laugh laughed laughing laughs laughter launch
launched launcher launches laundry lava lavish law lawful lawless lawn lawns laws lawsuit lawsuits
lawyer lawyers lax lay layer layers laying layout layouts lays laze lazed lazes lazier laziest
lazily lazing lazy lea leach leached leaches leaching lead leaden leader leaders leading leads leaf
leafed leafing leaflet leaflets leafs leafy league leagues leak leaked leaking leaks leaky lean
leaned leaner leanest leaning leans leant leap leaped leaping leaps leapt learn learned learner
learners learning learns leas lease leased leases leash leashes leasing least leather leave leaver
leavers leaves leaving lecture lectured lectures led ledge ledger ledgers ledges lee leech leeches
leek leeks leer leered leering leers leeway left leg legacies legacy legal legally legend legends
legion legions legless legroom legs legwork leisure lemon lemons lemur lemurs lend lender lenders
lending lends length lengths lengthy lenient lens lenses lent lentil lentils leopard leopards less
lessen lessened lessens lesser lesson lessons lest let lethal lets letter letters letting lettuce
lettuces level leveled leveling levels lever levers liable liar liars liberty library lice license
licensed licenses lick licked licking licks lid lids lie lied lies lieu life lifeboat lifeless
lifelike lifeline lifelong lifespan lifetime lift lifted lifter lifters lifting lifts light lighted
lighten lighter lighters lightest lighting lightly lights likable like liked likely liken likened
likeness likening likens likes likewise liking lilac lilacs lilies lily limb limbs lime limerick
limes limit limited limiting limits limo limp limped limping limps limy line linear lined linen
linens liner liners lines lineup lineups linger lingered lingers lining linings link linked linking
links lint lion lioness lions lip lips lipstick liquid liquids lisp lisped lisping lisps list listed
listen listened listens listing lists lit litanies litany literal lithe litter littered litters
little live lived lively liver livers lives livid living lizard lizards llama llamas lo load loaded
loading loads loaf loafed loafer loafers loafing loafs loam loan loaned loaning loans loathe loaves
lob lobbies lobby lobe lobes lobster lobsters local locale locales locals locate located locates
locating loch lochs lock locked locker lockers locket lockets locking lockout lockouts locks locust
locusts lodge lodged lodger lodgers lodges lodging loft lofts lofty log logbook logbooks logged
logger loggers logging logic logical logjam logjams logo logos logs loin loins loll lolled lolling
lolls lone lonely loner loners lonesome long longed longer longest longing longs look looked looking
lookout lookouts looks loom loomed looming looms loon loons loop looped loophole looping loops loopy
loose loosely loosen loosened loosens looser loosest loot looted looting loots lop lope loped lopes
loping lopped lopping lops lord lordly lords lore lose loser losers loses losing loss losses lost
lot lotion lotions lots lotus lotuses loud louder loudest loudly lounge lounged lounger loungers
lounges lounging lousy lout louts lovable love lovebird loved lovely lover lovers loves lovesick
loving low lower lowered lowering lowers lowest lowland lowlands lowly lox loyal loyalty lozenge
lozenges lucid luck luckier luckiest luckily lucky lug luggage lugged lugging lugs lull lullaby
lulled lulling lulls lumber lumbered lumbers lump lumped lumping lumps lumpy lunar lunch lunchbox
lunched lunches lunching lung lunge lunged lunges lunging lungs lurch lurched lurches lurching lure
lured lures lurid luring lurk lurked lurking lurks lush lute lutes luxury lying lynx lyre lyres
lyric lyrics
ma macaw macaws mace maces machine machines mad madam madams madcap madden maddened maddens madder
maddest made madly madness magic magical magician magnet magnets magpie magpies maid maiden maidens
maids mail mailbag mailbags mailbox mailed mailing mailman mails main mainland mainly mainsail maize
majesty major majors make maker makers makes making male males malice mall mallard mallards mallet
mallets malls malt malts mammal mammals mammoth mammoths man manage managed manager managers manages
managing mandate mandates mane manes mangle mangled mangles mangling mango mangos mangy manhole
manholes mania manic mankind manly manned manner manners manning manor manors mans mansion mansions
mantle mantles manual manuals many map maple maples mapped mapping maps mar marble marbles march
marched marches marching mare mares margin margins marina marinas marine mariner mariners mark
markdown marked marker markers market markets marking marks marmot marmots maroon marred married
marries marring marrow marrows marry marrying mars marsh marshes mart martin martins marts marvel
marveled marvels mascara mascaras mascot mascots mash mashed masher mashers mashes mashing mask
masked masking masks mason masons mass masses massive mast master mastered masters mastiff mastiffs
masts mat matador matadors match matched matches matching mate mated mates math mating mats matted
matter mattered matters matting mature mauve maw maws maximum may maybe mayhem mayor mayors maypole
maypoles maze mazes me mead meadow meadows meager meal meals mealtime mean meaner meanest meaning
meanings meanly means meant meantime measure measured measures meat meatball meats meaty medal
medals meddle meddled meddles meddling media medic medical medics medium medley medleys meek meeker
meekest meekly meet meeting meetings meets meld melded melding melds mellow mellowed mellows
melodies melody melon melons melt melted melting melts member members memo memories memory memos men
menace menaces mend mended mending mends mental mention mentions mentor mentors menu menus meow
meowed meowing meows mercury mercy mere merely merge merged merges merging merit merited meriting
merits mermaid mermaids merry mesh meshed meshes meshing mess message messages messed messes messing
messy met metal metals mete meted meteor meteors meter meters metes method methods meting mew mewed
mewing mews mice mid midday middle midnight midst midway might mighty migrate migrated migrates mild
milder mildest mildew mildly mile milepost miles milk milked milking milkmaid milkman milks milky
mill milled milling million millions millpond mills mime mimed mimes mimic mimics miming mince
minced minces mincing mind minded mindful minding mindless minds mine mined miner mineral minerals
miners mines mingle mingled mingles mingling minimal minimum mining mink minks minnow minnows minor
minors minstrel mint minted minting mints minty minus minute minutes miracle miracles mire mirror
mirrored mirrors mirth miser misers misfit misfits mishap mishaps mislead miss missed misses missing
mission missions mist mistake mistakes misted misting mists misty misuse misused misuses misusing
mite mites mitt mitten mittens mitts mix mixed mixer mixers mixes mixing mixture mixtures moan
moaned moaning moans moat moats mob mobbed mobbing mobile mobiles mobs mock mocked mocking mocks
mode model modeled modeling models modern modes modest modified modifies modify module modules moist
moisten moistens moisture mojo molar molars moldy mole molehill moles molten mom moment moments moms
monarch monarchs money mongrel mongrels monitor monitors monk monkey monkeys monks monocle monocles
monster monsters month monthly months moo mood moods moody mooed mooing moon moonbeam mooned mooning
moonless moonlit moonrise moons moonshot moonwalk moor moored mooring moors moos moose mop mope
moped mopes moping mopped mopping mops moral morale morals more morning mornings morph morphs morsel
morsels mortal mortals mortar mortars mosaic mosaics mosque mosques moss mosses mossy most mostly
motel motels moth mother mothers moths motif motifs motion motions motive motives motley motor
motors motto mottos mound mounds mount mountain mounted mounting mounts mourn mourned mourning
mourns mouse mousy mouth mouthed mouthing mouths move moved mover movers moves movie movies moving
mow mowed mower mowers mowing mows much muck mud muddle muddled muddles muddling muddy mudflat
mudflats muffin muffins muffle muffled muffler mufflers muffles muffling mug mugged mugging muggy
mugs mulch mule mules mull mulled mulling mulls mum mumble mumbled mumbles mumbling mummies mummy
mums munch munched munches munching mundane mural murals murk murky murmur murmured murmurs muscle
muscles muse mused muses museum museums mush mushroom mushy music musical musing musk musket muskets
muskrat muskrats musky mussel mussels must mustang mustangs mustard mustards muster mustered musters
musty mutant mutants mute muted mutely mutes muting mutinies mutiny mutt mutter muttered mutters
mutton mutts mutual muzzle muzzled muzzles muzzling my myriad myself mystery mystic myth myths
nab nabbed nabbing nabs nag nagged nagging nags nail nailed nailing nails naive naked name named
nameless namely names naming nannies nanny nap nape napes napkin napkins napped napping naps narrate
narrated narrates narrow narrowed narrower narrows nasal nasty nation nations native natural nature
natures naughty naval navies navy nay near nearby neared nearer nearest nearing nearly nears neat
neater neatest neatly neatness neck necklace neckline necks necktie neckties nectar nectars need
needed needing needle needled needles needless needling needs needy neglect neglects neither neon
nephew nephews nerd nerds nerve nerves nervous nervy nest nested nesting nestle nestled nestles
nestling nests net netball netballs nets netted netting nettle nettles network networks neutral
neutron neutrons never new newer newest newly news newt newts next nib nibble nibbled nibbles
nibbling nibs nice nicely nicer nicest niche niches nick nicked nickel nickels nicking nickname
nicks niece nieces nifty nigh night nightcap nightly nights nil nimble nine nines ninety ninja
ninjas ninth nip nipped nipper nippers nipping nippy nips nit nits no noble nobler noblest nobly
nobody nod nodded nodding node nodes nods noise noises noisy nomad nomads none nonsense nonstop
noodle noodles nook nooks noon noontime noose nooses nope nor norm normal norms north nose nosed
noses nosing nostril nostrils nosy not notable notaries notary notch notched notches notching note
notebook noted notepad notepads notes nothing notice noticed notices noticing notified notifies
notify noting notion notions nought noun nouns nourish novel novels novelty novice novices now
nowhere nozzle nozzles nub nuclear nudge nudged nudges nudging nugget nuggets nuisance numb number
numbered numbers numeric nun nuns nurse nursed nursery nurses nursing nurture nurtured nurtures nut
nutmeg nutmegs nuts nutshell nutty nuzzle nuzzled nuzzles nuzzling nylon nymph nymphs
oaf oafs oak oaken oaks oar oars oasis oat oatcake oatcakes oath oaths oatmeal oats obelisk obelisks
obey obeyed obeying obeys object objected objects oblige obliged obliges obliging oblong oboe oboes
obscure observe observed observes obtain obtained obtains obvious occupied occupies occupy occur
occurred occurs ocean oceans ocelot ocelots octave octaves octopus odd oddball oddballs odder oddest
oddities oddity oddly oddness ode odes odor odors of off offbeat offend offended offends offer
offered offering offers offhand office officer officers offices offset offsets offshoot offshore
offside oft often ogle ogled ogles ogling ogre ogres oh oil oilcan oilcans oiled oiling oils oily
okay old olden older oldest olive olives omelet omelets omen omens ominous omit omits omitted on
once one ones oneself ongoing onion onions only onset onsets onto onus onward onyx ooh oops ooze
oozed oozes oozing opal opals opaque open opened opener openers opening openings openly opens opera
operas operate operated operates opinion opinions oppose opposed opposes opposing opt opted opting
option options opts or oracle oracles oral orange oranges oration orations orator orators orb orbit
orbits orbs orca orcas orchard orchards orchid orchids order ordered ordering orders ore ores organ
organic organs origin origins ornate orphan orphans osprey ospreys ostrich other others otter otters
ouch ought ounce ounces our ours oust ousted ousting ousts out outback outbacks outbreak outburst
outcast outcasts outcome outcomes outcries outcrop outcrops outcry outdo outdoor outdoors outer
outfield outfit outfits outgrow outing outings outlast outlaw outlaws outlay outlays outlet outlets
outlier outliers outline outlines outlive outlook outlooks outpost outposts output outputs outrage
outran outright outrun outset outsets outside outsides outsmart outward outwit oval ovals oven ovens
over overall overalls overcast overcoat overcome overdo overdone overdue overeat overfeed overfill
overflow overgrow overhand overhang overhaul overhead overhear overheat overland overlap overlaps
overload overlook overlord overly overpaid overpass overripe overrule overrun overseas oversee
overstep overt overtake overtime overtone overturn overwork ow owe owed owes owing owl owls own
owned owner owners owning owns ox oxen oxide oxygen oyster oysters ozone
pa pace paced pacer pacers paces pacing pack package packages packed packer packers packet packets
packing packs pact pacts pad padded padding paddle paddled paddles paddling paddock paddocks padlock
padlocks pads page pageant pageants paged pager pagers pages paging pagoda pagodas paid pail pails
pain painful painless pains paint painted painter painters painting paints pair paired pairing pairs
pajamas pal palace palaces palate palates pale paled paler pales palest paling pall pallet pallets
palm palmed palming palms pals paltry pamper pampered pampers pamphlet pan pancake pancakes panda
pandas pane panel panels panes pang pangs panic panics panned panning pans pansies pansy pant panted
panther panthers panting pantries pantry pants papaya papayas paper papers parable parables parade
paraded parades parading paradox parasol parasols parcel parcels parch parched parches parching
pardon pardoned pardons pare pared parent parents pares parfait parfaits paring parish parishes park
parka parkas parked parking parks parlor parlors parried parries parrot parrots parry parrying parse
parsed parser parsers parses parsing parsley parsnip parsnips parson parsons part parted partial
parties parting partly partner partners parts party pass passage passages passbook passed passer
passers passes passing passion passions passive passkey passkeys passport password past pasta paste
pasted pastel pastels pastes pastime pastimes pasting pastor pastors pastries pastry pasture
pastures pasty pat patch patched patches patching patchy patella patellas patent patents path paths
pathway pathways patient patients patio patios patrol patrols patron patrons pats patted patter
pattered pattern patterns patters patties patting patty pause paused pauses pausing pave paved paves
paving paw pawed pawing pawn pawned pawning pawns paws pay payable payback payday paydays payer
payers paying payload payloads payment payments payoff payoffs payroll payrolls pays pea peace peach
peaches peacock peacocks peak peaked peaking peaks peaky peal pealed pealing peals peanut peanuts
pear pearl pearls pears peas peasant peasants peat pebble pebbles pecan pecans peck pecked pecking
peckish pecks pedal pedaled pedaling pedals peddle peddled peddler peddlers peddles peddling peek
peeked peeking peeks peel peeled peeling peels peep peeped peeping peeps peer peered peering peers
peg pegged pegging pegs pelican pelicans pellet pellets pelt pelted pelting pelts pen penalty pencil
pencils pendant pendants penguin penguins pennant pennants penned pennies penning penny pens pension
pensions pensive pent peonies peony people pep pepper peppered peppers per percent perch perched
perches perching perfect perform performs perfume perfumes perhaps peril perils period periods
perish perished perishes perk perked perking perks perky permit permits persist persists person
persons pert pervade pervaded pervades pesky pest pester pestered pesters pests pet petal petals
petite pets petted petting petty petunia petunias pew pews pewter phantom phantoms pharaoh phase
phases phone phoned phones phoning photo photos phrase phrases physics pi pianist pianists piano
pianos piccolo piccolos pick picked picker pickers picket pickets picking pickle pickled pickles
pickling picks picky picnic picnics picture pictures pie piece pieced pieces piecing pier pierce
pierced pierces piercing piers pies piety pig pigeon pigeons piglet piglets pigment pigments pigpen
pigpens pigs pigsties pigsty pigtail pigtails pike pikes pile piled piles pilgrim pilgrims piling
pill pillage pillaged pillages pillar pillars pillow pillows pills pilot piloted piloting pilots
pimple pimples pin pinball pinballs pincer pincers pinch pinched pinches pinching pine pined pines
ping pinged pinging pings pinhead pinheads pinhole pinholes pining pink pinned pinning pins pint
pints pinwheel pioneer pioneers pious pip pipe piped pipeline piper pipers pipes piping pips piranha
piranhas pirate pirates pistol pistols piston pistons pit pita pitas pitch pitched pitcher pitchers
pitches pitching pitfall pitfalls pith pithy pitied pities pitiful pits pitted pitting pity pitying
pivot pivoted pivoting pivots pixel pixels pixie pixies pizza pizzas pizzazz placard placards place
placed places placid placing plague plagues plaid plaids plain plainer plainest plainly plains plait
plaited plaiting plaits plan plane planes planet planets plank planks planned planner planners
planning plans plant planted planter planters planting plants plaque plaques plaster plasters
plastic plate plateau plateaus plates platform platoon platoons platter platters play playbook
played player players playful playing playmate playpen playpens playroom plays playtime plaza plazas
plea plead pleaded pleading pleads pleas please pleased pleases pleasing pleat pleated pleating
pleats pledge pledged pledges pledging plenty plied pliers plies plod plodded plodding plods plop
plopped plopping plops plot plots plotted plotter plotters plotting plover plovers plow plows ploy
ploys pluck plucked plucking plucks plucky plug plugged plugging plugs plum plumb plumbed plumber
plumbers plumbing plumbs plume plumed plumes pluming plump plumper plumpest plums plunder plunders
plunge plunged plunger plungers plunges plunging plural plus plush ply plying plywood poach poached
poacher poachers poaches poaching pocket pocketed pockets pod podium podiums pods poem poems poet
poetry poets point pointed pointer pointers pointing points poise poised poises poising poison
poisons poke poked pokes poking polar pole poles policies policy polish polished polishes polite
polka polkas poll polled pollen polling polls pollute polluted pollutes polo pomp pompous pond
ponder pondered ponders ponds ponies pony pooch pooches poodle poodles pool pooled pooling pools
poor poorer poorest poorly pop popcorn pope popes popgun popguns popped poppies popping poppy pops
popular porch porches pore pored pores poring pork porpoise port portal portals porter porters
portion portions portly portray portrays ports pose posed poser posers poses posh posies posing
possess possum possums post postage postal postbox postcard posted poster posters posting postman
postmark posts posture postures posy pot potato potent pothole potholes potion potions pots potted
potter potters pottery potting pouch pouches pounce pounced pounces pouncing pound pounded pounding
pounds pour poured pouring pours pout pouted pouting pouts poverty powder powdered powders power
powered powering powers prairie prairies praise praised praises praising prance pranced prances
prancing prank pranked pranking pranks prawn prawns pray prayed prayer prayers praying prays preach
preached preaches precede preceded precedes precise predict predicts preen preened preening preens
prefer prefers prefix prefixes prelude preludes premium premiums prep prepare prepared prepares
present presents preside presided presides press pressed presses pressing presume presumed presumes
pretend pretends pretty pretzel pretzels prevail prevails prevent prevents prey preyed preying preys
price priced prices pricing prick pricked pricking prickly pricks pride prides pried pries priest
priests prim primary prime primed primer primers primes priming prince princes print printed printer
printers printing prints prior priors prism prisms prison prisons privacy private prize prizes pro
probe probed probes probing problem problems proceed proceeds process prod prodded prodding prodigy
prods produce produced produces product products profile profiles profit profits program programs
project projects prom promise promised promises promote promoted promotes prompt prompted prompts
proms prone prong prongs proof proofs prop proper prophet prophets propose proposed proposes propped
propping props pros prosaic prose prosper protect protects protein proteins protest protests proud
prouder proudest proudly prove proved proven proverb proverbs proves provide provided provides
proving provoke provoked provokes prow prowl prowled prowler prowlers prowling prowls prows proxy
prudent prune pruned prunes pruning pry prying pub public publish pubs puce puck pucker puckered
puckers pucks pudding puddings puddle puddles pudgy puff puffed puffin puffing puffins puffs puffy
pug pugs pull pulled pulley pulleys pulling pullover pulls pulp pulpit pulpits pulse pulsed pulses
pulsing puma pumas pump pumped pumping pumpkin pumpkins pumps pun punch punched punches punching
puncture pungent punish punished punishes punk puns punt punted punter punters punting punts puny
pup pupil pupils puppet puppets puppies puppy pups pure purely purer purest purge purged purges
purging purple purpose purposes purr purred purring purrs purse purses pursue pursued pursues
pursuing push pushcart pushed pushes pushing pushy put putrid puts putting putty puzzle puzzled
puzzles puzzling pylon pylons pyramid pyramids pyre pyres python pythons
quack quacked quacking quacks quail quails quaint quake quaked quakes quaking qualify quality
quarries quarry quart quarter quarters quartet quartets quarts quartz quash quashed quashes quashing
quay queasy queen queens quell quelled quelling quells quench quenched quenches queried queries
query querying quest quests queue queued queues queuing quibble quibbles quiche quiches quick
quicker quickest quickly quiet quieter quietest quietly quill quills quilt quilted quilting quilts
quince quinces quip quipped quipping quips quirk quirks quirky quit quite quits quiver quivered
quivers quiz quota quotas quote quoted quotes quoting
rabbit rabbits rabid raccoon raccoons race raced racer racers races racing rack racked racket
rackets racking racks radar radars radiant radiate radiated radiates radical radio radios radish
radishes radius raffle raffles raft rafter rafters rafts rag rage raged rages ragged raging rags
ragtime raid raided raiding raids rail railroad rails railway railways rain rainbow rainbows
raincoat raindrop rained rainfall raining rains rainy raise raised raises raisin raising raisins
rake raked rakes raking rallied rallies rally rallying ram ramble rambled rambler ramblers rambles
rambling rammed ramming ramp rampage rampages rampart ramparts ramps rams ran ranch rancher ranchers
ranches rancid random rang range ranged ranger rangers ranges ranging rank ranked ranking ranks
ransom ransoms rant ranted ranting rants rap rapid rapidly rapier rapiers rapped rapper rappers
rapping raps rapt raptor raptors rare rarely rarer rarest rascal rascals rash rasp rasped rasping
rasps rat rate rated rates rather rating ratio ration rations ratios rats rattle rattled rattles
rattling ratty rave raved raven ravens raves ravine ravines raving raw rawer rawest ray rays raze
razed razes razing razor razors reach reached reaches reaching react reacted reacting reactor
reactors reacts read reader readers readily reading readings reads ready real reality realize
realized realizes really realm realms ream reams reap reaped reaper reapers reaping reaps rear
reared rearing rears reason reasoned reasons rebel rebels recall recalled recalls recap recede
receded recedes receding receipt receipts receive received receives recent recess recesses recipe
recipes recital recitals recite recited recites reciting reckon reckoned reckons reclaim reclaims
recoil recoiled recoils record recorded records recount recounts recover recovers recruit recruits
recycle recycled recycles red redder reddest redeem redeemed redeems redhead redheads redness redo
redone reduce reduced reduces reducing redwood redwoods reed reeds reef reefs reek reeked reeking
reeks reel reeled reeling reels ref refer referee referees referred refers refill refilled refills
refine refined refines refining reflect reflects reform reformed reforms refrain refrains refresh
refs refuge refuges refund refunded refunds refuse refused refuses refusing regain regained regains
regal regard regarded regards regatta regattas region regions regret regrets regroup regroups
regular reign reigned reigning reigns rein reindeer reined reining reins reject rejected rejects
rejoice rejoiced rejoices rejoin rejoined rejoins relate related relates relating relax relaxed
relaxes relaxing relay relayed relaying relays release released releases relent relented relents
relic relics relied relief reliefs relies relieve relieved relieves relish relished relishes rely
relying remain remained remains remake remark remarked remarks remedies remedy remind reminded
reminds remnant remnants remorse remote remove removed removes removing rename renamed renames
renaming rend render rendered renders renew renewed renewing renews rent rental rentals rented
renting rents repaid repair repaired repairs repay repaying repays repeat repeated repeats repel
repent repented repents replace replaced replaces replica replicas replied replies reply replying
report reported reports reprint reprints reptile reptiles request requests require required requires
rerun rescue rescued rescues rescuing resent resented resents reserve reserved reserves reset reside
resided resides residing resign resigned resigns resin resist resisted resists resolve resolved
resolves resort resorted resorts resound resounds respect respects rest rested restful resting
restless restore restored restores rests result resulted results resume resumed resumes resuming
retail retailed retails retain retained retains retell retire retired retiree retirees retires
retiring retold retort retorted retorts retrace retraced retraces retreat retreats return returned
returns reuse reused reuses reusing rev reveal revealed reveals revenue revenues revere revered
reveres revering reverse reversed reverses revert reverted reverts review reviewed reviews revise
revised revises revising revive revived revives reviving revoke revoked revokes revoking revolt
revolted revolts revolve revolved revolves revs revved revving reward rewarded rewards rewind
rewinds rhino rhinos rhubarb rhyme rhymed rhymes rhyming rhythm rib ribbed ribbing ribbon ribbons
ribs rice rich richer richest richly rid ridden ridding riddle riddles ride rider riders rides ridge
ridges riding rids rife rifle rifles rift rifts rig rigged rigger riggers rigging right rightly
rights rigid rigs rile riled riles riling rim rime rims rind rinds ring ringer ringers ringing
ringlet ringlets rings ringside ringtone ringworm rink rinks rinse rinsed rinses rinsing riot rioted
rioting riots rip ripe ripen ripened ripening ripens riper ripest ripped ripper rippers ripping
ripple rippled ripples rippling rips rise risen riser risers rises rising risk risked risking risks
rite rites ritual rituals ritzy rival rivaled rivaling rivals river rivers rivet riveted riveting
rivets roach roaches road roads roadside roadway roadways roadwork roam roamed roaming roams roar
roared roaring roars roast roasted roasting roasts rob robbed robber robbers robbing robe robes
robin robins robot robots robs robust rock rocked rocker rockers rocket rocketed rockets rocking
rocks rocky rod rode rodent rodents rodeo rodeos rods roe roes rogue rogues role roles roll rolled
roller rollers rolling rolls romance romances romp romped romping romps roof roofed roofing roofless
roofs rooftop rooftops rook rookie rookies rooks room roommate rooms roomy roost roosted rooster
roosters roosting roosts root rooted rooting roots rope roped ropes roping rose rosebud rosebuds
roses rosette rosettes rosewood rosier rosiest roster rosters rosy rot rotate rotated rotates
rotating rote rotor rotors rots rotted rotten rotting rough rougher roughest roughly round rounded
rounder roundest rounding roundly rounds rouse roused rouses rousing rout route routed router
routers routes routine routines routing routs rove roved rover rovers roves roving row rowboat
rowboats rowdy rowed rower rowers rowing rows royal royally royalty rub rubbed rubber rubbers
rubbing rubbish rubble rubies rubs ruby rudder rudders ruddy rude rudely ruder rudest rue rued
rueful rues ruff ruffian ruffians ruffle ruffled ruffles ruffling ruffs rug rugby rugged rugs ruin
ruined ruing ruining ruinous ruins rule ruled ruler rulers rules ruling rum rumble rumbled rumbles
rumbling rumor rumors rump rumps rumpus rums run runaway runaways rune runes rung rungs runner
runners running runny runoff runs runt runts runway runways rural ruse ruses rush rushed rushes
rushing rust rusted rustic rusting rustle rustled rustles rustling rusts rusty rut ruts
saber sabers sac sachet sachets sack sacked sacking sacks sacred sad sadden saddened saddens sadder
saddest saddle saddled saddles saddling sadly sadness safe safely safer safest safety sag saga sagas
sage sages sagged sagging sags said sail sailboat sailed sailing sailor sailors sails saint saintly
saints sake sakes salad salads salary sale sales salmon salmons salon salons saloon saloons salsa
salt salted salting salts salty salute saluted salutes saluting salvage salvaged salvages salve
salved salves salving same sample sampled sampler samplers samples sampling sand sandal sandals
sandbag sandbags sandbank sandbar sandbars sandbox sanded sanding sandman sandpit sandpits sands
sandwich sandy sane saner sanest sang sanity sank sap sapling saplings sapped sapphire sapping sappy
saps sardine sardines sari saris sash sashes sass sassy sat satchel satchels satin satire satires
satisfy sauce saucer saucers sauces sauna saunas sausage sausages savage savages save saved saver
savers saves saving savor savored savoring savors savvy saw sawdust sawed sawhorse sawing sawmill
sawmills saws sawyer sawyers sax say saying says scab scabs scald scalded scalding scalds scale
scaled scales scaling scallop scallops scalp scalps scaly scam scamp scamper scampers scamps scams
scan scanned scanner scanners scanning scans scant scanty scar scarab scarabs scarce scare scared
scares scarf scarfs scaring scarlet scarred scarring scars scary scat scatter scatters scene scenery
scenes scenic scent scented scenting scents scepter scepters scheme schemes scholar scholars school
schools science sciences scissors scoff scoffed scoffing scoffs scold scolded scolding scolds scone
scones scoop scooped scooper scoopers scooping scoops scoot scooted scooter scooters scooting scoots
scope scopes scorch scorched scorches score scored scorer scorers scores scoring scorn scorned
scorning scorns scour scoured scouring scours scout scouted scouting scouts scowl scowled scowling
scowls scram scrammed scrams scrap scrape scraped scraper scrapers scrapes scraping scrapped scraps
scratch scrawl scrawled scrawls scream screamed screams screech screen screened screens screw
screwed screwing screws scribble scribe scribes script scripts scroll scrolled scrolls scrub
scrubbed scrubs scud scudded scudding scuds scuff scuffed scuffing scuffle scuffled scuffles scuffs
scum scuttle scuttled scuttles sea seabed seabeds seabird seabirds seafood seafoods seagull seagulls
seahorse seal sealed sealing seals seam seaman seams seaport seaports sear search searched searches
seared searing sears seas seashell seashore seasick seaside seasides season seasoned seasons seat
seated seating seats seaweed seaweeds second seconds secret secrets sect section sections sector
sectors sects secure secured secures securing sedan sedans see seed seeded seeding seedless seeds
seedy seeing seek seeker seekers seeking seeks seem seemed seeming seems seen seep seeped seeping
seeps seer seers sees seesaw seesaws seize seized seizes seizing seldom select selected selects self
selfish sell seller sellers selling sells semi senate senates senator senators send sender senders
sending sends senile senior seniors sense sensed senses sensing sensor sensors sent sentries sentry
sequel sequels sequin sequins serene serf serfs series serif serifs serious sermon sermons serpent
serpents servant servants serve served server servers serves service services serving servings
session sessions set setback setbacks sets setter setters setting settings settle settled settler
settlers settles settling seven sevens seventh seventy sever several severe severed severing severs
sew sewed sewer sewers sewing sewn sews shabby shack shackle shackles shacks shade shaded shades
shading shadow shadowed shadows shady shaft shafts shaggy shake shaken shaker shakers shakes shaking
shaky shale shall shallot shallots shallow sham shame shamed shames shaming shampoo shampoos shams
shank shanks shanties shanty shape shaped shapely shapes shaping shard shards share shared shares
sharing shark sharks sharp sharpen sharpens sharper sharpest sharply shatter shatters shave shaved
shaves shaving shawl shawls she sheaf shear sheared shearing shears sheath sheaths shed shedding
sheds sheen sheep sheer sheet sheets shelf shell shelled shelling shells shelter shelters sherbet
sherbets sheriff sheriffs shield shields shift shifted shifting shifts shifty shimmer shimmers shin
shine shiner shiners shines shingle shingles shining shins shiny ship shipload shipmate shipment
shipped shipping ships shipyard shire shires shirk shirked shirking shirks shirt shirts shiver
shivered shivers shoal shoals shock shocked shocking shocks shod shoe shoebox shoehorn shoelace
shoes shone shoo shooed shooing shook shoos shoot shooter shooters shooting shoots shop shopped
shopper shoppers shopping shops shore shores shorn short shortcut shorten shortens shorter shortest
shortly shot should shout shouted shouting shouts shove shoved shovel shoveled shovels shoves
shoving show showboat showcase showdown showed shower showered showers showing shown showroom shows
showy shrank shred shredded shreds shrew shrewd shrews shriek shrieked shrieks shrill shrimp shrimps
shrine shrines shrink shrinks shrivel shrivels shroud shrouds shrub shrubs shrug shrugged shrugs
shrunk shudder shudders shuffle shuffled shuffles shun shunned shunning shuns shunt shunted shunting
shunts shut shuts shutter shutters shutting shuttle shuttles shy shyer shyest shyly shyness sibling
siblings sick sicken sickened sickens sicker sickest sickle sickles sickly sickness side sidearm
sidecar sidecars sided sidekick sideline sides sideshow sidestep sidewalk sideways siding siege
sieges sieve sieves sift sifted sifting sifts sigh sighed sighing sighs sight sighted sighting
sights sign signal signaled signals signed signing signpost signs silence silent silk silken silky
sill sillier silliest sills silly silo silos silt silver similar simmer simmered simmers simple
simpler simplest simply sin since sincere sinful sing singe singed singeing singer singers singes
singing single sings sink sinker sinkers sinking sinks sinned sinner sinners sinning sins sip siphon
siphons sipped sipping sips sir sire sired siren sirens sires siring sirs sister sisters sit site
sites sits sitter sitters sitting six sixteen sixth sixths sixty size sized sizes sizing sizzle
sizzled sizzles sizzling skate skated skater skaters skates skating skein skeins sketch sketched
sketches skew skewer skewers ski skid skidded skidding skids skied skier skiers skies skiff skiffs
skiing skill skillet skillets skills skim skimmed skimmer skimmers skimming skims skin skinless
skinned skinning skinny skins skip skipped skipper skippers skipping skips skirt skirted skirting
skirts skis skit skits skulk skulked skulking skulks skull skulls skunk skunks sky skylark skylarks
skylight skyline skylines skyward slab slabs slack slacken slackens slacker slackers slain slam
slammed slammer slammers slamming slams slander slang slant slanted slanting slants slap slapped
slapping slaps slash slashed slashes slashing slat slate slates slats slaw slay slaying slays sled
sleds sleek sleeker sleekest sleep sleeper sleepers sleeping sleeps sleepy sleet sleeve sleeves
sleigh sleighs slender slept slew slice sliced slicer slicers slices slicing slick slicker slickest
slid slide slider sliders slides sliding slight slim slime slimmer slimmest slimy sling slinger
slingers slinging slings slink slinking slinks slinky slip slipknot slipped slipper slippers
slipping slips slit slither slithers slits slitting sliver slivers slog slogan slogans slogged
slogging slogs sloop sloops slop slope sloped slopes sloping slopped slopping sloppy slops slosh
sloshed sloshes sloshing slot sloth sloths slots slotted slotting slouch slouched slouches slow
slowdown slowed slower slowest slowing slowly slows sludge slug slugged slugging slugs slum slumber
slumbers slump slumped slumping slumps slums slung slunk slur slurp slurped slurping slurps slurred
slurring slurs slush sly slyer slyest slyly smack smacked smacking smacks small smaller smallest
smart smarted smarter smartest smarting smartly smarts smash smashed smashes smashing smear smeared
smearing smears smell smelled smelling smells smelly smelt smelted smelting smelts smile smiled
smiles smiling smirk smirked smirking smirks smite smith smiths smock smocks smog smogs smoke smoked
smoker smokers smokes smoking smoky smolder smolders smooth smoothed smoother smooths smote smother
smothers smudge smudged smudges smudging smug smuggle smuggled smuggles snack snacked snacking
snacks snag snagged snagging snags snail snails snake snaked snakes snaking snaky snap snapped
snapper snappers snapping snappy snaps snapshot snare snared snares snaring snarl snarled snarling
snarls snatch snatched snatches sneak sneaked sneaker sneakers sneaking sneaks sneaky sneer sneered
sneering sneers sneeze sneezed sneezes sneezing snide sniff sniffed sniffing sniffle sniffled
sniffles sniffs snip snipe sniped snipes sniping snipped snippet snippets snipping snips snob snobs
snoop snooped snooping snoops snooty snooze snoozed snoozes snoozing snore snored snorer snorers
snores snoring snorkel snorkels snort snorted snorting snorts snout snouts snow snowball snowbank
snowdrop snowed snowfall snowing snowman snows snowshoe snowy snub snubbed snubbing snubs snuff
snuffed snuffing snuffs snug snuggle snuggled snuggles snugly so soak soaked soaking soaks soap
soapbox soaps soapy soar soared soaring soars sob sobbed sobbing sober sobs social society sock
socket sockets socks sod soda sodas sodden sods sofa sofas soft softball soften softened softens
softer softest softly softness software soggy soil soiled soiling soils sojourn sojourns solar sold
soldier soldiers sole solely solemn soles solid solo soloist soloists solos solve solved solves
solving somber some somebody somehow someone sometime somewhat son song songbird songbook songs
sonic sonnet sonnets sons soon sooner soonest soot soothe soothed soothes soothing sooty soprano
sorbet sorbets sore sorely sorer sorest sorrow sorrows sorry sort sorted sorter sorters sorting
sorts sought soul soulful soulless souls sound sounded sounding soundly sounds soup soups sour
source sources soured sourer sourest souring sours south sow sowed sowing sown sows soy soybean
soybeans spa space spaced spaces spacing spade spades spam spammed spamming spams span spangle
spangles spaniel spaniels spanned spanner spanners spanning spans spar spare spared spares sparing
spark sparked sparking sparkle sparkled sparkles sparks sparred sparring sparrow sparrows spars
sparse spas spat spatula spatulas spawn spawned spawning spawns speak speaker speakers speaking
speaks spear speared spearing spears special species specify speck specks specter specters sped
speech speeches speed speeding speeds speedy spell spelled spelling spells spelt spend spender
spenders spending spends spent spew spewed spewing spews sphere spheres spice spiced spices spicing
spicy spider spiders spied spies spike spiked spikes spiking spiky spill spilled spilling spills
spilt spin spinach spindle spindles spine spines spinet spinets spinner spinners spinning spins
spiny spiral spirals spire spires spirit spirits spit spite spits spitting splash splashed splashes
splice spliced splices splicing splint splinter splints split splits splutter spoil spoiled spoiler
spoilers spoiling spoils spoilt spoke spoken spokes sponge sponges sponsor sponsors spoof spoofs
spook spooks spooky spool spools spoon spooned spooning spoons spore spores sport sported sporting
sports sporty spot spotless spots spotted spotter spotters spotting spotty spouse spouses spout
spouted spouting spouts sprain sprained sprains sprang sprat sprats sprawl sprawled sprawls spray
sprayed spraying sprays spread spreads spree sprees sprig sprigs spring springs sprinkle sprint
sprinted sprints sprite sprites sprout sprouted sprouts spruce spruces sprung spry spud spuds spun
spur spurn spurned spurning spurns spurred spurring spurs spurt spurted spurting spurts sputter
sputters spy spying squad squads squall squalls square squarely squares squash squashed squashes
squat squats squatted squawk squawked squawks squeak squeaked squeaks squeal squealed squeals
squeeze squeezed squeezes squid squids squint squinted squints squire squires squirm squirmed
squirms squirrel squirt squirted squirts stab stabbed stabbing stable stables stabs stack stacked
stacking stacks staff staffed staffing staffs stag stage staged stages stagger staggers staging
stags staid stain stained staining stains stair stairs stairway stake staked stakes staking stale
staler stalest stalk stalked stalking stalks stall stalled stalling stallion stalls stamina stammer
stammers stamp stamped stamping stamps stand standing stands stank stanza stanzas staple staples
star stardust stare stared stares starfish staring stark starless starling starlit starred starring
starry stars start started starter starters starting startle startled startles starts starve starved
starves starving stash stashed stashes stashing state stated stately states static stating station
stations statue statues status statute statutes stave staves stay stayed staying stays steady steak
steaks steal stealing steals stealth steam steamed steamer steamers steaming steams steamy steed
steeds steel steels steely steep steeped steeper steepest steeping steeple steeples steeps steer
steered steering steers stellar stem stemmed stemming stems stench stenches stencil stencils step
stepped stepping steps stereo stereos sterile stern sterner sternest sternly stew steward stewards
stewed stewing stews stick sticker stickers sticking sticks sticky sties stiff stiffen stiffens
stiffer stiffest stiffly stifle stifled stifles stifling stile stiles still stilled stilling stills
stilt stilts sting stinger stingers stinging stingray stings stingy stink stinking stinks stinky
stint stints stipple stippled stipples stir stirred stirring stirrup stirrups stirs stitch stitched
stitches stoat stoats stock stocked stocking stockpot stocks stocky stodgy stoic stoke stoked stokes
stoking stole stolen stoles stomach stomachs stomp stomped stomping stomps stone stones stony stood
stool stools stoop stooped stooping stoops stop stopgap stopgaps stopped stopper stoppers stopping
stops storage store stored stores stories storing stork storks storm stormed storming storms stormy
story stout stouter stoutest stove stoves stow stowed stowing stows strain strained strains strand
stranded strands strange strangle strap strapped straps straw straws stray strayed straying strays
stream streamed streams street streets stress stressed stresses stretch strewn strict stricter
stride strides striding strife strike striker strikers strikes striking string strings strip stripe
stripes stripped strips stripy strive strives striving strode stroke stroked strokes stroking stroll
strolled stroller strolls strong stronger strove struck strum strummed strums strung strut struts
strutted stub stubbed stubbing stubble stubbles stubby stubs stuck stud student students studied
studies studio studios studs study studying stuff stuffed stuffing stuffs stuffy stumble stumbled
stumbles stump stumped stumping stumps stumpy stun stung stunk stunned stunner stunners stunning
stuns stunt stunted stunting stunts sturdy sty style styled styles styling stylish suave sub subdue
subdued subdues subduing subject subjects submit submits subs subside subsided subsides subtle
suburb suburbs subway subways succeed succeeds success such suck sucked sucking sucks sudden suds
sue sued suede sues suet suffer suffered suffers suffix suffixes sugar sugars sugary suggest
suggests suing suit suitcase suite suited suites suiting suitor suitors suits sulfur sulk sulked
sulking sulks sulky sullen sultan sultans sultry sum summed summer summers summing summit summits
summon summoned summons sums sun sunbeam sunbeams sunburn sunburns sundae sundaes sundial sundials
sundown sundowns sung sunhat sunhats sunk sunken sunlamp sunlamps sunless sunlight sunlit sunned
sunning sunny sunrise sunrises sunroof sunroofs suns sunset sunsets sunshade sunshine sunspot
sunspots suntan suntans sup super superb supped supper suppers supping supple supplied supplies
supply support supports suppose supposed supposes supreme sups sure surely surf surface surfaces
surfed surfer surfers surfing surfs surge surged surgeon surgeons surges surging surly surname
surnames surplus surprise survey surveyed surveys survive survived survives sushi suspect suspects
suspense sustain sustains swab swabbed swabbing swabs swagger swaggers swain swains swallow swallows
swam swamp swamped swamping swamps swan swans swap swapped swapping swaps swarm swarmed swarming
swarms swat swath swaths swats swatted swatting sway swayed swaying sways swear swearing swears
sweat sweater sweaters sweating sweats sweaty sweep sweeper sweepers sweeping sweeps sweet sweeten
sweetens sweeter sweetest sweetly swell swelled swelling swells swept swerve swerved swerves
swerving swift swifter swiftest swiftly swig swigged swigging swigs swill swilled swilling swills
swim swimmer swimmers swimming swims swindle swindled swindles swine swing swinger swingers swinging
swings swipe swiped swipes swiping swirl swirled swirling swirls swish swished swishes swishing
switch switched switches swollen swoon swooned swooning swoons swoop swooped swooping swoops sword
swords swore sworn swum swung symbol symbols symptom symptoms syrup syrups system systems
tab tabbies tabby table tables tablet tablets tabs tacit tack tacked tacking tackle tackled tackles
tackling tacks tacky taco tacos tact tactful tactic tactics tad tadpole tadpoles tads taffy tag
tagged tagging tags tail tailcoat tailed tailgate tailing tailless tailor tailors tailpipe tails
tailspin tailwind taint tainted tainting taints take taken takeover takes taking talc tale talent
talents tales talk talked talker talkers talking talks tall taller tallest tallied tallies tally
tallying talon talons tame tamed tamer tamers tames tamest taming tamp tamped tamper tampered
tampers tamping tamps tan tandem tandems tang tangent tangents tangle tangled tangles tangling tangs
tangy tank tankard tankards tanker tankers tanks tanned tanner tanners tanning tans tap tape taped
taper tapered tapering tapers tapes taping tapir tapirs tapped tapper tappers tapping taps tar tardy
target targets tariff tariffs tarn tarns tarp tarps tarred tarried tarries tarring tarry tarrying
tars tart tarts task tasks tassel tassels taste tasted taster tasters tastes tasting tasty tat
tattoo tattoos tatty taught taunt taunted taunting taunts taut tavern taverns tawny tax taxed taxes
taxi taxing taxis tea teacake teacakes teach teacher teachers teaches teaching teacup teacups teal
teals team teamed teaming teammate teams teamwork teapot teapots tear teardrop tearful tearing
tearoom tearooms tears teary teas tease teased teaser teasers teases teasing teaspoon teatime
teatimes teddy tedious tee teem teemed teeming teems teen teens tees teeth teethe teethed teethes
teething tell teller tellers telling tells temper tempered tempers tempest tempests temple temples
tempo tempt tempted tempting tempts ten tenant tenants tend tended tender tenderly tending tendon
tendons tends tennis tenor tenors tens tense tensed tenser tenses tensest tensing tent tentacle
tenth tents tepid term termite termites terms tern terns terrace terraces terribly terrier terriers
terrify terror terrors terse test tested tester testers testify testing tests testy tether tethered
tethers text textbook texted texting texts texture textures than thank thanked thankful thanking
thanks that thatch thaw thawed thawing thaws the theater theaters thee theft their them theme themes
then theorem theorems theories theory therapy there thereby therein thereof these they thick thicken
thickens thicker thickest thicket thickets thickly thief thigh thighs thimble thimbles thin thing
things think thinker thinkers thinking thinks thinly thinner thinnest third thirds thirst thirsty
thirty this thistle thistles thorn thorns thorny thorough those thou though thought thoughts thrash
thrashed thrashes thread threaded threads threat threats three threw thrice thrift thrifty thrill
thrilled thriller thrills thrive thrived thrives thriving throat throats throb throbbed throbs
throne thrones throng thronged throngs through throw throwing thrown throws thrush thrushes thrust
thrusts thud thudded thudding thuds thumb thumbs thump thumped thumping thumps thunder thunders thus
thwart thwarted thwarts thy thyme tiara tiaras tic tick ticked ticket tickets ticking tickle tickled
tickler ticklers tickles tickling ticks tics tidal tide tides tidied tidier tidies tidiest tidy
tidying tie tied tier tiers ties tiger tigers tight tighten tighter tightest tightly tile tiled
tiles tiling till tiller tillers tills tilt tilted tilting tilts timber timbers time timed timeless
timeline timely timer timers times timid timing tin tinder tine tines tinge tinged tinges tinging
tingle tingled tingles tingling tinier tiniest tinker tinkered tinkers tinkle tinkled tinkles
tinkling tinned tinning tins tinsel tint tinted tinting tints tiny tip tipped tipper tippers tipping
tips tipsy tiptoe tiptoed tiptoes tire tired tireless tires tiresome tiring tissue tissues title
titles to toad toads toast toasted toaster toasters toasting toasts tobacco today toddle toddled
toddler toddlers toddles toddling toe toenail toenails toes toffee toffees tofu toga togas together
toggle toggles toil toiled toiling toils token tokens told toll tolled tollgate tolling tolls tomato
tomb tombs tomcat tomcats tome tomes tomorrow ton tone toned tones tongue tongues tonic tonics
tonight toning tons tonsil tonsils too took tool toolbox toolkit toolkits tools toot tooted tooth
toothy tooting toots top topcoat topcoats topic topics topknot topknots topmost topped topper
toppers topping toppings topple toppled topples toppling tops topsail topsails topside topsoil
topsoils torch torches tore torment torments torn tornado torrent torrents torso torsos tortoise
toss tossed tosses tossing tot total totaled totaling totally totals tote toted totem totems totes
toting tots totter tottered totters toucan toucans touch touched touches touching tough toughen
toughens tougher toughest tour toured touring tourist tourists tours tout touted touting touts tow
toward towed towel towels tower towered towering towers towing town towns township towpath towpaths
tows toxic toxin toxins toy toyed toying toys trace traced tracer tracers traces tracing track
tracked tracker trackers tracking tracks tract tractor tractors tracts trade traded trader traders
trades trading traffic tragedy tragic trail trailed trailer trailers trailing trails train trained
trainer trainers training trains trait traitor traitors traits tram tramp tramped tramping trample
trampled tramples tramps trams trap trapeze trapezes trapped trapper trappers trapping traps trash
trashy travel traveled travels trawl trawled trawling trawls tray trays treacle tread treading
treadle treadles treads treasure treat treated treaties treating treats treaty tree trees treetop
treetops trek trekked trekking treks trellis tremble trembled trembles tremor tremors trench
trenches trend trends trendy trial trials triangle tribal tribe tribes tribute tributes trice trick
tricked tricking trickle trickled trickles tricks tricky trident tridents tried tries trifle trifles
trill trilled trilling trills trim trimmed trimmer trimmers trimmest trimming trims trinity trinket
trinkets trio trios trip triple triplet triplets tripod tripods tripped tripping trips trite trivial
troll trolley trolleys trolls troop trooped trooper troopers trooping troops trophies trophy trot
trots trotted trotter trotters trotting trouble troubled troubles trough troughs trounce trounced
trounces trouser trousers trout trove troves trowel trowels truce truces truck trucks trudge trudged
trudges trudging true truer truest truffle truffles truly trump trumped trumpet trumpets trumping
trumps trunk trunks trust trusted trusting trusts trusty truth truths try trying tub tuba tubas
tubby tube tuber tubers tubes tubs tuck tucked tucking tucks tuft tufts tug tugboat tugboats tugged
tugging tugs tulip tulips tumble tumbled tumbler tumblers tumbles tumbling tummy tuna tunas tundra
tundras tune tuned tuneful tuner tuners tunes tunic tunics tuning tunnel tunnels turban turbans
turbine turbines turf turkey turkeys turmoil turn turned turning turnip turnips turnout turnouts
turnover turnpike turns turret turrets turtle turtles tusk tusks tussle tussled tussles tussling
tutor tutored tutoring tutors tutu tutus tux twang tweak tweaked tweaking tweaks tweed tweeds tweet
tweeted tweeting tweets tweezer tweezers twelfth twelve twenty twice twiddle twiddled twiddles twig
twigs twin twine twined twines twinge twining twinkle twinkled twinkles twins twirl twirled twirling
twirls twist twisted twister twisters twisting twists twit twitch twitched twitches twitter twitters
two twos tycoon tycoons tying type typed typeface types typhoon typhoons typical typing typist
typists tyrant tyrants
udder uglier ugliest ugly ukulele ukuleles ultra umbrella umpire umpires unable unaware unbent
unbolt unbolted unbolts unborn uncle unclean unclear uncles uncoil uncoiled uncoils uncork uncorked
uncorks uncover uncovers uncut undead under underarm undercut underdog underfed undergo underlay
underway undid undo undone undress undue unduly unearth unearths uneasy unequal uneven unfair unfed
unfit unfold unfolded unfolds unhappy unhinge unhinged unhinges unhook unhooked unhooks unicorn
unicorns unified unifies uniform uniforms unify unifying union unions unique unit unite united
unites uniting units unjust unkempt unkind unknown unlace unlaced unlaces unlacing unless unlike
unlit unload unloaded unloads unlock unlocked unlocks unlucky unmade unmask unmasked unmasks unpack
unpacked unpacks unpaid unpin unpinned unpins unplug unplugs unravel unravels unread unreal unrest
unripe unroll unrolled unrolls unruly unsafe unsaid unseat unseated unseats unseen unsold unsound
unsung unsure untamed untidy untie untied unties until unto untold untried untrue untying unused
unusual unveil unveiled unveils unwell unwind unwinds unwise unworn unwrap unwraps unzip unzipped
unzips up upbeat update updated updates updating upend upended upending upends upfront upgrade
upgrades upheld uphill uphold upholds upkeep upland uplands uplift upon upper upright uproar uproars
uproot uprooted uproots upset upshot upshots upside upstage upstairs upstart upstarts upstream
uptake uptown upturn upward upwind urban urchin urchins urge urged urgent urges urging urn urns us
usable usage use used useful usefully useless user users uses usher ushered ushering ushers using
usual usually utensil utensils utility utmost utter uttered uttering utterly utters
vacant vaccine vaccines vacuum vacuums vague vaguely vain vainly vale vales valet valets valiant
valid valise valises valley valleys valor value valued values valuing valve valves vampire vampires
van vandal vandals vane vanes vanilla vanish vanished vanishes vanities vanity vans vapor variant
variants varied varies variety various vary varying vase vases vast vaster vastest vastly vat vats
vault vaulted vaulting vaults veal veer veered veering veers vehicle vehicles veil veiled veiling
veils vein veins velvet vendor vendors venom vent vented venting vents venture ventured ventures
veranda verandas verb verbal verbs verdict verdicts verge verges verified verifies verify verse
verses version versions versus verve very vessel vessels vest vests vet veteran veterans veto vets
vetted vetting vex vexed vexes vexing via viaduct viaducts vial vials vibe vibes vibrant vibrate
vibrated vibrates vicar vicars vice vices vicious victim victims victor victors victory video videos
vie vied vies view viewed viewer viewers viewing views vigil vigils vigor vile villa village
villages villain villains villas vine vinegar vinegars vines vineyard vintage vintages vinyl viola
violas violent violet violets violin violins viper vipers viral virtue virtues virus viruses visa
visas visible vision visions visit visited visiting visitor visitors visits visor visors vista
vistas vital vivid vixen vixens vocal voice voiced voices voicing void voids volcano vole voles
volley volleys volt volts volume volumes vote voted voter voters votes voting vouch vouched voucher
vouchers vouches vouching vow vowed vowel vowels vowing vows voyage voyages vulture vultures vying
wacky wad waddle waddled waddles waddling wade waded wader waders wades wading wads wafer wafers
waffle waffles waft wafted wafting wafts wag wage waged wager wagered wagering wagers wages wagged
wagging waggle waggled waggles waggling waging wagon wagoner wagoners wagons wags wagtail wagtails
waif waifs wail wailed wailing wails waist waists wait waited waiter waiters waiting waitress waits
waive waived waives waiving wake waked wakeful waken wakened wakening wakens wakes waking walk
walked walker walkers walking walks walkway walkways wall wallaby walled wallet wallets walling
wallow wallowed wallows walls walnut walnuts walrus walruses waltz waltzed waltzes waltzing wan wand
wander wandered wanders wands wane waned wanes waning want wanted wanting wants war warble warbled
warbler warblers warbles warbling ward warded warden wardens warding wardrobe wards ware wares
warfare warhead warheads warlike warlock warlocks warlord warlords warm warmed warmer warmest
warming warmly warms warmth warn warned warning warnings warns warp warpath warpaths warped warping
warps warrant warrants warren warrens warrior warriors wars warship warships wart warthog warthogs
wartime warts warty wary was wash washbowl washed washer washers washes washing washings washout
washroom washtub washtubs wasp wasps waste wasted wastes wasting watch watchdog watched watcher
watchers watches watching water watered watering waters waterway watery watt watts wave waved waver
wavered wavering wavers waves waving wavy wax waxed waxes waxing waxwork waxy way ways wayside
waysides wayward we weak weaken weakened weakens weaker weakest weakling weakly weakness wealth
wealthy wean weaned weaning weans weapon weapons wear wearing wears weary weasel weasels weather
weathers weave weaver weavers weaves weaving web webbed webbing webcam webcams webs website websites
wed wedded wedding weddings wedge wedged wedges wedging weds wee weed weeded weeder weeders weeding
weeds weedy week weekday weekdays weekend weekends weekly weeks weep weeping weeps weepy weigh
weighed weighing weighs weight weights weighty weir weird weirs welcome welcomes weld welded welder
welders welding welds welfare well wells welt welts went wept were west western wet wetland wetlands
wetness wets wetted wetter wettest wetting whack whacked whacking whacks whale whaler whalers whales
wharf wharfs what whatever wheat wheel wheeled wheeling wheels wheeze wheezed wheezes wheezing
wheezy whelk whelks when whenever where whereas wherever whet whether whets whetted whetting whey
which whiff whiffs while whim whimper whimpers whims whimsy whine whined whines whining whip whipped
whippet whippets whipping whips whir whirl whirled whirling whirls whisk whisked whisker whiskers
whisking whisks whisper whispers whistle whistled whistles white whiten whitened whitens whiter
whitest whittle whittled whittles whiz who whoa whoever whole wholly whom whopper whoppers whose why
wick wicked wicker wicket wickets wicks wide widely widen widened widening widens wider widest
widget widgets widow widower widowers widows width widths wield wielded wielding wields wife wig
wiggle wiggled wiggles wiggling wigs wigwam wigwams wild wildcat wildcats wilder wildest wildfire
wildlife wildly wildness will willed willful willing willow willows wills wilt wilted wilting wilts
wily wimp wimps wimpy win wince winced winces winch winched winches winching wincing wind windbag
windbags windfall winding windless windmill window windows windpipe winds windsock windward windy
wine wines wing wingless wings wingspan wingtip wingtips wink winked winking winks winner winners
winning wins winter winters wintry wipe wiped wiper wipers wipes wiping wire wired wires wiretap
wiretaps wiring wiry wisdom wise wisely wiser wisest wish wishbone wished wishes wishful wishing
wisp wisps wispy wistful wit witch witches with withdraw wither withered withers withhold within
without witness wits witty wives wizard wizards wobble wobbled wobbles wobbling wobbly woe woeful
wok woke woken woks wolf wolves woman wombat wombats women won wonder wondered wonders woo wood
woodcut woodcuts wooded wooden woodland woodpile woods woodshed woodwind woodwork woodworm woody
woof woofed woofing woofs wool woolen woolly wooly woozy word wordless wordplay words wordy wore
work workbook workday workdays worked worker workers working workload workman workout workouts
workroom works workshop world worldly worlds worm wormed worming worms worn worried worries worry
worrying worse worsen worsened worsens worship worst worth worthy would wound wounded wounding
wounds wove woven wow wowed wowing wows wrangle wrangled wrangles wrap wrapped wrapper wrappers
wrapping wraps wrath wreak wreaked wreaking wreaks wreath wreaths wreck wrecked wrecker wreckers
wrecking wrecks wren wrench wrenched wrenches wrens wrest wrested wresting wrestle wrestled wrestles
wrests wriggle wriggled wriggles wring wringer wringers wringing wrings wrinkle wrinkled wrinkles
wrist wrists writ write writer writers writes writhe writhed writhes writhing writing written wrong
wrongly wrongs wrote wrung wry wryly
yacht yachts yak yaks yam yams yank yanked yanking yanks yap yapped yapping yaps yard yards yarn
yarns yawn yawned yawning yawns yea year yearbook yearly yearn yearned yearning yearns years yeast
yeasts yell yelled yelling yellow yells yelp yelped yelping yelps yen yes yet yeti yetis yew yews
yield yielded yielding yields yodel yodeled yodeling yodels yoga yogurt yogurts yoke yokes yolk
yolks yon yonder yore you young younger youngest your yours yourself youth youthful youths yucky
yummy
zany zap zapped zapping zaps zeal zealot zealots zealous zebra zebras zenith zero zeros zest zesty
zigzag zinc zing zip zipped zipper zippers zipping zippy zips zombie zombies zone zoned zones zoning
zoo zoom zoomed zooming zooms zoos
