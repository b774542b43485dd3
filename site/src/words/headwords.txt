a aback abbey abbot abide able aboard about above abroad abrupt absent absorb absurd abuzz accent
accept account accuse ace ache acid acorn acre acrid acrobat across act action active actor actual
acute adapt add adder address adept adjust admire admit ado adobe adopt adore adorn adrift adult
advert advice advise affect afford afloat afoot afraid aft after again against age ageless agenda
agent agile agleam aglow ago agony agree ah aha ahead ahoy aid aide ail aim aimless air airborne
aircraft airfield airless airline airmail airplane airport airship airtight airway aisle ajar akin
alarm alas album alcove ale alert algae alibi alien alight align alike alive all alley allow alloy
allure ally almond almost alms aloe aloft alone along aloof aloud alpaca already also altar alter
alto always am amass amaze amazing amber amble amen amend amid amidst amiss among amount amp ample
amulet amuse an anagram anchor ancient and anew angel anger angle angry animal ankle annoy anon
another answer ant anteater anthem anthill antique antler anvil anxious any anybody anyhow anymore
anyone anything anytime anyway anywhere apart ape apex app appeal appear apple apply apricot apron
apt arbor arc arcade arch archer archway ardent are area arena argue aria arid arise ark arm armada
armband armchair armful armless armor armpit armrest army aroma arose around arrange array arrest
arrive arrow art artful artist artless artwork as ash ashen ashore aside ask askew asleep aspect
aspen asset assist assume assure aster astray asylum at ate athlete atlas atom atop attach attack
attempt attend attic attire attract august auk aunt aura author auto autumn avail avenue average
avert avid avoid await awake award aware awash away awe awesome awful awhile awkward awl awoke awry
ax axe axis axle aye azure
babble babe baboon baby back backbone backdoor backdrop backfire backhand backlog backpack backside
backup backward backwash backyard bacon bad bade badge badger badly baffle bag bagel baggy bagpipe
bail bait bake baker bakery balance balcony bald bale ball ballad ballet ballgame balloon ballot
ballpark ballroom balm balmy bam bamboo ban banana band bandage bandit bane bang banger bangle
banish banjo bank bankbook banker banknote banner banquet banter bar barb barber bard bare barefoot
barely bargain barge bark barley barn barnyard baron barrel barren barrier barter base baseball
baseline basement bash bashful basic basil basin basis bask basket bass baste bat batch bath bathe
bather bathrobe bathroom bathtub baton batter battery battle bauble bawl bay bayou bazaar be beach
beacon bead beagle beak beaker beam bean beanbag beanpole bear beard bearer bearing beast beat
beater beaver became because beckon become bed bedbug bedpan bedpost bedrock bedroll bedroom bedside
bedtime bee beech beef beehive beeline been beep beer beeswax beet beetle befall before beg began
beggar begin begun behalf behave behind behold beige being belch belief believe bell bellboy belle
bellhop bellow belly belong below belt bench bend beneath benign bent beret berry berth beside best
bet betray better between bevel beware beyond bias bib bicker bicycle bid bidder bide big bike biker
bile bill bin bind binder bingo birch bird birdbath birdcage birdcall birdseed birdsong birth
birthday biscuit bishop bison bit bite bitten bitter black blackout blade blame blanch bland blank
blanket blare blast blaze blazer bleach bleak bleat bled bleed blend blender bless blew blimp blind
blink blip bliss blister blithe blob bloc block bloke blond blood bloom blossom blot blouse blow
blown blowout blowpipe blue bluebell bluebird bluff blunder blunt blur blurt blush bluster boa boar
board boast boat boatyard bob bobbin bobcat body bog boggle bogus boil boiler bold boldly bolt bomb
bomber bonbon bond bone bongo bonnet bonus bony boo book bookcase bookend booklet bookmark bookshop
bookworm boom boon boost boot booth bootlace border bore born borne borrow boss bossy botch both
bother bottle bottom bough bought boulder bounce bouncy bound bounty bouquet bout bow bower bowl
bowler bowline box boxcar boxer boy boyhood boyish brace bracelet bracket brag braid brain brainy
brake bran branch brand brandy brash brass brat brave brawl brawn brawny bray brazen breach bread
break breath breathe bred breed breeze breezy brew brewer bribe brick bride bridge brief bright brim
brine bring brink briny brisk bristle brittle broad broil broke broken bronze brooch brood brook
broom broth brother brought brow brown browse bruise brush brute bubble bubbly buck bucket buckle
bud buddy budge budget buffer buffet bug buggy bugle build builder built bulb bulge bulk bulky bull
bulldog bullet bullfrog bullhorn bullring bully bumble bump bumper bumpy bun bunch bundle bung
bungle bunk bunker bunny buoy burden bureau burger burly burn burner burnt burp burr burrow burst
bury bus bush bushy bust bustle busy but butcher butler butter button buy buyer buzz buzzard buzzer
by bye bygone byte
cab cabbage cabin cabinet cable cache cackle cacti cactus cad cadet cafe cage cake calf call caller
calm calmly calves cam came camel cameo camera camp camper campfire camping campsite campus can
canal canary cancel candid candle candy cane cannon cannot canoe canopy canter canvas canyon cap
cape caper capital capsule captain capture car carafe carat caravan carbon card cardigan care career
carefree careful careless cargo carnival carol carp carpet carport carrier carrot carry cart cartel
carton cartoon carve carver cascade case cash casino cask casket cast castle casual cat catcall
catch catchy catfish catnap catnip cattle catty catwalk caught cause cave cavern caw cease cedar
ceiling celery cell cellar cello cement cent center central century cereal certain chafe chaff chain
chair chalk chalky champ chance change channel chant chaos chap chapel chapter char chard charge
chariot charm chart charter chase chaser chasm chat chatter chatty cheap cheat check checkout cheek
cheeky cheer cheery cheese cheesy cheetah chef cherry chess chest chestnut chew chewy chick chicken
chide chief child children chili chill chilly chime chimney chimp chin china chip chipmunk chirp
chirpy chisel chive choice choir choke chomp choose chop choppy chord chore chorus chose chosen chow
chubby chuck chuckle chug chunk chunky church churn chute cider cigar cinder cinema circle circuit
circus cite citizen city civic civil clack clad claim clam clammy clamp clan clang clank clap clash
clasp class classic classy clatter clause claw clay clean cleaner clear clef clench clerk clever
click client cliff climate climb climber clinch cling clingy clink clip clipper cloak clock clod
clog clone close closet clot cloth clothe cloud cloudy clove clover clown club clubroom cluck clue
clump clumsy clung cluster clutch clutter coach coal coarse coast coaster coat coatrack coax cob
cobble cobbler cobra cobweb cockpit cocoa coconut cocoon cod coddle code coffee coffer coffin cog
coil coin cola cold coldly collar collect college colony color colt column comb combat combine come
comedy comely comet comfort comfy comic comical comma command commit common compact company compare
compass compete complex comply compose con conceal concert conch condor conduct cone confess confirm
confuse connect consent consist console consume contact contain contend content contest context
contour control convert convoy coo cook cookbook cooker cookie cookout cool cooler coolly coop coot
cop cope copper copy copycat coral cord cordial core cork corn corncob corner corny correct corset
cosmos cost costly costume cot cottage cotton couch cougar cough could council count counter country
county coup couple coupon courage course court cousin cove coven cover covet cow coward cowbell
cowboy cower cowgirl cowhand cowshed cowslip coy coyote cozy crab crack cracker crackle cradle craft
crafty crag cram cramp crane crank cranky crash crass crate crater crave crawl crayon craze crazy
creak creaky cream creamy crease create credit creed creek creep creepy crepe crept crest crew crib
cricket cried crime crimson cringe crinkle crisp crispy critic croak crock crook crooked croon crop
cross crouch crow crowbar crowd crown crude cruel cruise crumb crumble crumpet crumple crunch crush
crust crusty crutch crux cry crypt crystal cub cube cuckoo cud cuddle cuddly cue cuff cult culture
cunning cup cupboard cupcake cur curable curb curd curdle cure curfew curious curl curly current
curry curse cursor curt curtain curtsy curve curvy cushion cushy cusp custard custom cut cutback
cute cutlass cutlet cutout cutter cycle cymbal
dab dabble dad daddy daft dagger daily dainty dairy dais daisy dale dam damage dame damp dampen
damsel dance dancer dandy danger dangle dank dapper dare dark darken darkness darkroom darling darn
dart dash data date dawn day daybreak daydream daylight daylong daytime daze dazzle dead deadline
deadlock deadly deaf deal dealer dealt dear dearly death debate debt decade decay decent decide deck
deckhand declare decline decode decoy deed deem deep deeply deer defeat defend define deft deftly
defy degree delay delete deli delight deliver dell deluge delve demand demo demon den dense dent
dentist deny depart depend deport depot depth derail desert deserve design desire desk dessert
destroy detail detect deter device devil devour dew dial diamond diary dice did die diet differ dig
digest digger digit dim dime dimly din dine diner dinghy dingo dingy dinner dip dipper dipstick dire
direct dirt dirty disc discard disco dish dishpan disk dismal dismay dismiss display dispose distant
disturb ditch diva dive diver divide divine dizzy do doable dock dockyard doctor dodge dodo doe does
dog doghouse dogwood doing doll dollar dolphin dolt domain dome don donate done donkey donor doodle
doom door doorbell doorknob doormat doornail doorpost doorstep doorstop doorway dorm dose dot dote
double doubt dough dour douse dove dovetail dowdy down downcast downfall downhill download downpour
downside downtown downward downwind downy doze dozen drab draft drag dragon drain drake drama drank
drape draw drawback drawer drawing drawl drawn dread dream dreamer dreamt dreamy dreary dredge
drench dress dresser drew dribble dried drift drill drink drip drive driven driver driveway drizzle
droll drone drool droop drop drove drown drowsy drum drumbeat drummer drunk dry dryer dual dub duck
duckling duct dud dude due duel duet dugout duke dull duly dumbbell dummy dump dumpling dunce dune
dungeon dunk duo dupe during dusk dusky dust dustbin duster dustpan dusty duty duvet dwarf dwell
dwelt dye
each eager eagle ear eardrum earful earl earlobe early earmark earmuff earn earnest earplug earring
earshot earth earthy earwig ease easel easily east eastern easy eat eatable eaten eater ebb ebony
echo eclipse edge edgy edit editor eel eerie effect effort egg eggcup eggplant eggshell ego egret
eight eighth eighty either eke elastic elbow elder elderly eldest elect elegant elegy elephant
eleven elf elfin elite elk elm elope else elude elves email ember embrace emerald emerge emit
emperor empire employ empty emu enable enact enchant encore end endgame ending endless endow endure
enemy energy engage engine enigma enjoy enlist enough ensue ensure enter entire entry envoy envy
epic epoch equal equip era erase ere erode err errand error erupt escape escort essay essence estate
etch eternal evade eve even evening event ever every everyday everyone evict evident evil evoke ewe
exact exalt exam example exceed excel except excite excuse exert exhale exile exist exit exotic
expand expect expel expert expire explain explode explore export expose express extend extinct extra
extreme eye eyeball eyebrow eyelash eyelet eyelid eyesight eyesore
fable fabled fabric face facet facial fact factor factory fad fade fail faint fair fairly fairness
fairway fairy faith fake falcon fall fallen false falter fame family famine famous fan fancy fanfare
fang far fare farewell farm farmer farmhand farmland farmyard fashion fast fasten fat fatal fate
father fathom fatty faucet fault favor fawn fax faze fear fearful fearless feast feat feather
feature fed fee feeble feed feedback feeder feel feeler feeling feet feline fell fellow felt fen
fence fend fender feral fern ferret ferry fetch feud fever few fewer fib fiber fickle fiddle fidget
field fiend fierce fiery fife fifteen fifth fifty fig fight fighter figure file fill fillet filly
film filter filth filthy fin final finally finch find finder fine finger finish fir fire firearm
fireball firebird firefly fireman fireside firewall firewood firework firm firmly first fish
fishbowl fishcake fishhook fishnet fishtail fishy fist fit fitness five fix fizz fizzle fizzy fjord
flab flabby flag flagon flagpole flagship flail flair flak flake flaky flame flamingo flank flannel
flap flare flash flashy flask flat flatfish flatly flatten flatter flaunt flavor flaw flax flea
fleck fled flee fleece fleet flesh flew flex flick flicker flier flight flimsy flinch fling flint
flip flipper flirt flit float flock floe flood floor flop floppy flora floral floss flour flout flow
flower flown flu flue fluent fluff fluffy fluid fluke flung flurry flush fluster flute flutter flux
fly flyer flywheel foal foam foamy focal focus foe fog foggy foghorn foil fold folder folk folklore
follow folly fond fondly fondness font food fool foolish foot footage football footfall foothill
foothold footless footman footnote footpath footrest footsore footstep footwear footwork for forage
foray forbid force ford fore forearm forecast forehand forehead forest forever forge forget forgive
forgo forgot fork forklift forlorn form formal format former forsake fort forte forth fortune forty
forum forward fossil foster fought foul found fountain four fourth fowl fox foxglove foxhole
foxhound foxtrot foxy foyer fragile frail frame frank frantic fraud fray freak freckle free freedom
freely freeway freeze freezer frenzy fresh fret friar fridge friend frill frilly fringe frisk frisky
fro frock frog from frond front frost frosty froth frothy frown froze frozen frugal fruit fruity fry
fudge fuel full fully fumble fume fun fund fungi fungus funnel funny fur furrow furry further fury
fuse fuss fussy futile future fuzz fuzzy
gable gadget gag gain gainful gait gal gala galaxy gale gall gallant gallery galley gallon gallop
gambit gamble game gamer gander gang gangway gannet gap gape garage garb garden gargle garlic garnet
garret garter gas gash gasket gasp gate gatepost gateway gather gaudy gauge gaunt gauze gave gavel
gawk gaze gazebo gazelle gear gecko geese gel gem gender gene general genie genre gentle gently
genuine gerbil germ get geyser ghost ghoul giant gibbon giddy gift gifted gig giggle gild gill gilt
gin ginger giraffe girder girdle girl girth gist give given giver glacier glad glade gladly glance
gland glare glass glassy glaze gleam glean glee gleeful glen glib glide glider glint glisten glitter
gloat glob global globe gloom gloomy glory gloss glossy glove glow glue glum gnat gnaw gnome gnu go
goad goal goalpost goat gobble goblet goblin god godson goes going gold golden goldfish goldmine
golf golfer gone gong goo good goodbye goodness goods goodwill gooey goofy goon goose gopher gore
gorge gorilla gory gossip got gouge gourd govern gown grab grace grade gradual graft grail grain
gram grand grandma grandpa grant grape graph grapple grasp grass grassy grate grater grave gravel
gravity gravy gray graze grease greasy great greed greedy green greet grew grey grid grief grieve
grill grim grime grimy grin grind grinder grip gripe grit gritty grizzly groan grocer groggy groom
groove groovy gross grotto ground group grouse grove grow grower growl grown growth grub grubby
grudge gruel gruff grumble grumpy grunt guard guess guest guide guild guile guilt guilty guise
guitar gulch gulf gull gully gulp gum gumball gumdrop gummy gun guppy guru gush gust gusto gusty gut
gutter guy guzzle gym
ha habit habitat hack had hag haggle hail hair hairball hairband haircut hairline hairnet hairpin
hairy hale half halfway hall hallmark hallway halo halt halves ham hamlet hammer hammock hamper
hamster hand handbag handball handbell handbook handcart handcuff handful handhold handle handmade
handout handrail handsaw handset handsome handy hang hangar hanger hangout happen happily happy
harbor hard hardback harden hardly hardship hardware hardwood hardy hare harm harmful harmless
harmony harp harsh hart harvest has hash haste hasten hasty hat hatband hatbox hatch hatchet hate
hath hatless hatpin hatter haul haunt have haven havoc hawk hay haystack hazard haze hazel hazy he
head headache headband header heading headlamp headland headless headline headlock headlong headrest
headroom headset headway headwind heady heal healer health healthy heap hear heard heart hearth
hearty heat heater heath heave heaven heavily heavy hedge hedgehog hedgerow heed heel heft hefty
height heir held hell hello helm helmet help helper helpful helping helpless hem hemp hen hence her
herald herb herd here hereby hermit hero heroes heroic heron herring hers herself hewn hex hey hi
hiccup hidden hide high highland highly highness highway hike hiker hill hillside hilltop hilly hilt
him himself hind hinder hinge hint hip hippo hire his hiss history hit hitch hive hoard hoarse hoary
hoax hob hobble hobby hoe hog hogwash hoist hold holder hole holiday hollow holly holy home homeland
homeless homely homemade homesick hometown homeward homework hone honest honey honk honor hood hoof
hoofbeat hook hoop hooray hoot hooves hop hope hopeful hopeless horde horizon horn hornet horrid
horse horsefly hose host hostel hostile hot hotbed hotdog hotel hothouse hotline hotpot hotshot
hound hour hourly house housefly hovel hover how however howl hub hubcap huddle hue huff hug huge
hulk hull hum human humble humid humor hump hunch hundred hung hunger hungry hunk hunt hunter hurdle
hurl hurry hurt hurtful hurtle husband hush husk husky hustle hut hutch hyena hymn hype
i ice iceberg icebox icecap icicle icing icon icy idea ideal idiom idle idol if igloo ignite ignore
ilk ill illness image imagine immense imp impact impair impart imply import impose impress improve
in inbound inch include income indeed indent index indigo indoor indoors induce inept inert infant
infect infer inform inhale injure ink inkpot inkwell inky inland inlet inmate inn inner input insect
insert inside insight insist insole inspect inspire install instant instead instep insult intact
intake intend intense into invent invest invite inward ion iota irate ire iris irk iron ironing
irony is island isle issue it itch itchy item its itself ivory ivy
jab jack jackal jacket jackpot jade jagged jaguar jail jam jamb jangle jar jaunt jaunty jaw jawbone
jay jazz jazzy jealous jeans jeep jeer jelly jerky jersey jest jester jet jetty jewel jiffy jig
jiggle jigsaw jilt jingle jinx job jobless jockey jog jogger join joiner joint joke joker jolly jolt
jostle jot journal journey joust jovial joy joyful joyous joyride judge jug juggle juice juicy
jumble jumbo jump jumper jumpy jungle junior junk juror jury just justice jut
kale kayak kazoo kebab keel keen keenly keep keeper keg kelp kennel kept kernel kettle key keyboard
keyhole keynote keypad keystone keyword khaki kick kickback kicker kid kidney kill killer kiln kilt
kin kind kindle kindly kindness kindred king kingdom kingpin kink kinship kiosk kipper kiss kit
kitchen kite kith kitten kitty kiwi knack knave knead knee kneecap kneel knelt knew knife knight
knit knives knob knock knoll knot knotty know known knuckle koala
lab label labor lace lack lacy lad ladder ladle lady ladybird ladybug lag lager lagoon laid lain
lair lake lakeside lamb lame lament lamp lamppost lance land landfall landfill landlady landless
landline landlord landmark landward lane lank lanky lantern lap lapdog lapel lapse laptop larch lard
larder large largely lark larva laser lash lass lasso last lasting latch late lately latent later
lathe latter laud laugh laughter launch laundry lava lavish law lawful lawless lawn lawsuit lawyer
lax lay layer layout laze lazily lazy lea leach lead leaden leader leaf leaflet leafy league leak
leaky lean leant leap leapt learn lease leash least leather leave leaves led ledge ledger lee leech
leek leer leeway left leg legal legend legion legless legroom legwork leisure lemon lemur lend
lender length lengthy lens lent lentil leopard less lessen lesser lesson lest let letter lettuce
level lever liar liberty library lice lick lid lie lieu life lifeboat lifeless lifelike lifeline
lifelong lifespan lifetime lift light lighten likable like likely likeness likewise lilac lily limb
lime limerick limit limited limo limp limy line linen liner lineup linger lining link lint lion lip
lipstick liquid lisp list listen lit litany lithe litter little live lively liver livid lizard llama
lo load loaf loafer loam loan loaves lob lobby lobe lobster local loch lock locker locket lockout
locust lodge lodger loft lofty log logbook logger logic logjam logo loin loll lone lonely lonesome
long look lookout loom loon loop loopy loose loosen loot lop lope lord lore lose loser loss lost lot
lotion lotus loud loudly lounge lousy lout lovable love lovebird lovely lover lovesick low lower
lowland lowly lox loyal lucid luck luckily lucky lug luggage lull lullaby lumber lump lumpy lunar
lunch lunchbox lung lunge lurch lure lurid lurk lush lute lynx lyre lyric
ma macaw mace machine mad madam madcap made madly magic magical magician magnet magpie maid maiden
mail mailbag mailbox mailman main mainland mainly mainsail maize major make maker male mall mallet
malt mammal mammoth man manage mane mangle mango mangy manhole mania manic mankind manly manner
manor mansion mantle manual many map maple mar marble march mare margin marine mark markdown marker
market marmot maroon marrow marry marsh mart martin mascot mash mask mason mass massive mast master
mat match mate math matter mature mauve maw maximum may maybe mayhem mayor maypole maze me mead
meadow meager meal mealtime mean meaning meanly meant meantime measure meat meatball meaty medal
meddle media medic medium medley meek meekly meet meeting meld mellow melody melon melt member memo
memory men menace mend mental mention mentor menu meow mercy mere merely merge merit merry mesh mess
message messy met metal meteor meter method mew mice mid midday middle midnight midway might mighty
mild mildew mildly mile milepost milk milkmaid milkman milky mill million millpond mime mimic mince
mind mindful mindless mine miner mineral mingle minimum mink minnow minor mint minty minus minute
miracle mire mirror mirth miser misfit mishap mislead miss missing mission mist mistake misty mite
mitt mitten mix mixer mixture moan moat mob mock mode model modern modest module moist mojo molar
moldy mole molehill molten mom moment monarch money monk monkey monster month monthly moo mood moody
moon moonbeam moonless moonlit moonrise moonshot moonwalk moor moose mop mope moral more morning
morph morsel mortal mortar mosaic moss mossy most mostly motel moth mother motif motion motive
motley motor motto mound mount mountain mourn mouse mousy mouth move mover movie mow mower much muck
mud muddle muddy mudflat muffin muffle mug muggy mulch mule mull mum mumble mummy munch mural murk
murky murmur muscle muse museum mush mushroom mushy music musical musk musket muskrat musky mussel
must mustang mustard muster musty mute mutt mutter mutton mutual muzzle my myself mystery mystic
myth
nab nag nail naive name nameless namely nanny nap nape napkin napping narrow nasty nation native
natural nature naughty naval navy nay near nearby nearly neat neatly neatness neck necklace neckline
necktie nectar need needle needless needy neither neon nephew nerd nerve nervous nest nestle net
netball nettle network neutral never new newly news newt next nib nibble nice nicely niche nick
nickel nickname niece nifty nigh night nightcap nightly nil nimble nine ninety ninja ninth nip nippy
nit no noble nobly nobody nod node noise noisy nomad none nonsense noodle nook noon noontime noose
nope nor norm normal north nose nosy not notable notch note notebook notepad nothing notice notion
nought noun novel now nowhere nozzle nub nudge nugget numb number nun nurse nursery nut nutmeg
nutshell nutty nuzzle nylon nymph
oaf oak oaken oar oasis oat oatcake oath oatmeal obey object oblong oboe observe obtain obvious
occur ocean ocelot octave octopus odd oddball oddly oddness ode odor of off offbeat offend offer
offhand office officer offset offshoot offshore offside oft often ogle ogre oh oil oilcan oily okay
old olden older olive omelet omen omit on once one ones oneself ongoing onion only onset onto onus
onward onyx ooh oops ooze opal open opening openly opera opinion oppose opt option or oracle oral
orange orb orbit orca orchard orchid order ore organ origin ornate orphan osprey ostrich other otter
ouch ought ounce our ours oust out outback outbreak outburst outcast outcome outcrop outcry outdo
outdoor outdoors outer outfield outfit outgrow outing outlast outlaw outlay outlet outline outlive
outlook outpost output outrage outran outright outrun outset outside outsmart outward outwit oval
oven over overall overcast overcoat overcome overdo overdone overdue overeat overfeed overfill
overflow overgrow overhand overhang overhaul overhead overhear overheat overland overlap overload
overlook overlord overpaid overpass overripe overrule overrun overseas oversee overstep overt
overtake overtime overtone overturn overwork ow owe owl own owner ox oxen oxygen oyster ozone
pa pace pack package packer packet pact pad paddle padlock page pageant pager paid pail pain painful
painless paint painter pair pal palace palate pale pall pallet palm paltry pamper pan pancake panda
pane panel pang panic pansy pant panther pantry pants papaya paper parade parasol parcel parch
pardon pare parent parish park parka parking parlor parrot parry parse parsley parsnip parson part
partly partner party pass passage passbook passion passkey passport password past pasta paste pastel
pastime pastor pastry pasture pasty pat patch patchy patent path pathway patient patio patrol patron
patter pattern patty pause pave paw pawn pay payable payback payday payer payload payment payoff
payroll pea peace peach peacock peak peaky peal peanut pear pearl peasant peat pebble pecan peck
peckish pedal peddle peek peel peep peer peg pelican pellet pelt pen pencil pendant penguin pennant
penny pent people pep pepper per perch perfect perform perfume perhaps peril period perish perk
perky permit person pert pesky pest pester pet petal petite petty pew pewter phase phone photo
phrase pi piano pick picket pickle picky picnic picture pie piece pier pierce piety pig pigeon
piglet pigment pigpen pigsty pigtail pike pile pilgrim pill pillar pillow pilot pimple pin pinball
pinch pine ping pinhead pinhole pink pint pinwheel pip pipe pipeline piper pirate pistol piston pit
pita pitch pitcher pitfall pith pithy pitiful pity pivot pixel pixie pizza place placid plaid plain
plait plan plane planet plank plant planter plaque plaster plastic plate platform platoon platter
play playbook player playful playmate playpen playroom playtime plaza plea plead pleat pledge plenty
pliers plod plop plot plover plow ploy pluck plucky plug plum plumb plumber plume plump plunder
plunge plural plus plush ply plywood poach pocket pod poem poet poetry point poise poison poke polar
pole polish polite polka poll pollen polo pomp pond ponder pony pooch poodle pool poor poorly pop
popcorn pope popgun poppy popular porch pore pork port portal porter portion portly pose poser posh
post postage postal postbox postcard poster postman postmark posture posy pot potato potent pothole
potion potter pottery pouch pounce pound pour pout powder power praise prance prank prawn pray
prayer preach precise preen prefer prep prepare present preside press pretend pretty pretzel prevent
prey price prick prickly pride prim prime prince print printer prior prism prison private prize pro
probe problem process prod produce product profit program project prom promise prompt prone prong
proof prop proper propose prose prosper protect protest proud proudly prove proven provide prow
prowl proxy prune pry pub public puce puck pucker pudding puddle pudgy puff puffin puffy pug pull
pulley pullover pulp pulpit pulse puma pump pumpkin pun punch punish punk punt puny pup pupil puppet
puppy pure purely purge purple purpose purr purse pursue push pushcart pushy put putrid putty puzzle
pylon pyramid pyre python
quack quail quaint quake quarry quart quarter quash quay queasy queen quell quench query quest queue
quiche quick quickly quiet quietly quill quilt quince quip quirk quirky quit quite quiver quiz quota
quote
rabbit rabid raccoon race racer racing rack racket radar radiant radio radish raffle raft rafter rag
rage ragged ragtime raid rail railroad railway rain rainbow raincoat raindrop rainfall rainy raise
raisin rake rally ram ramble ramp rampage rampart ran ranch rancid random rang range ranger rank
ransom rant rap rapid rapidly rapier rapt raptor rare rarely rascal rash rasp rat rate rather ratio
ration rattle ratty rave raven ravine raw ray raze razor reach react read reader readily reading
ready real really realm ream reap reaper rear reason rebel recall recap recede receipt receive
recent recess recipe recite reckon recoil record recover red redhead redness redo redone reduce
redwood reed reef reek reel ref refer refill refine reflect reform refresh refuge refund refuse
regain regal regard region regret regular reign rein reindeer reject relate relax relay release
relent relic relief relish rely remain remake remark remedy remind remote remove rend render renew
rent rental repaid repair repay repeat repel replace reply report reptile request require rerun
rescue resent reserve reset reside resign resin resist resolve resort respect rest restful restless
restore result resume retail retain retell retire retold retort retreat return reveal reverse review
revise revive revolt reward rewind rhino rhubarb rhyme rhythm rib ribbon rice rich richly rid ridden
riddle ride rider ridge rife rifle rift rig right rigid rile rim rime rind ring ringer ringlet
ringside ringtone ringworm rink rinse riot rip ripe ripen ripple rise risen riser risk rite ritual
ritzy rival river rivet roach road roadside roadway roadwork roam roar roast rob robber robe robin
robot robust rock rocket rocky rod rode rodent rodeo roe rogue role roll roller romp roof roofless
rooftop rook rookie room roommate roomy roost rooster root rope rose rosebud rosewood roster rosy
rot rotate rote rotor rotten rough roughly round rouse rout route router rove rover row rowboat
rowdy rower royal rub rubber rubbish rubble ruby rudder ruddy rude rudely rue rueful ruff ruffle rug
rugby rugged ruin rule ruler rum rumble rumor rump run runaway rune rung runner runny runoff runt
runway rural ruse rush rust rustic rustle rusty rut
saber sac sachet sack sacred sad saddle sadly sadness safe safely safety sag saga sage said sail
sailboat sailor saint sake salad sale salmon salon salsa salt salty salute salve same sample sand
sandal sandbag sandbank sandbar sandbox sandman sandpit sandwich sandy sane sang sank sap sapling
sappy sardine sari sash sass sassy sat satchel satin sauce saucer sauna sausage savage save saver
savor savvy saw sawdust sawhorse sawmill sax say scab scald scale scallop scalp scaly scam scamp
scamper scan scant scanty scar scarab scarce scare scarf scarlet scary scat scatter scene scenery
scenic scent scheme scholar school science scoff scold scone scoop scoot scooter scope scorch score
scorn scour scout scowl scram scrap scrape scratch scrawl scream screech screen screw scribe script
scroll scrub scud scuff scum sea seabed seabird seafood seagull seahorse seal seam seaman seaport
sear search seashell seashore seasick seaside season seat seaweed secret sect section sector secure
sedan see seed seedless seedy seek seeker seem seen seep seer seesaw seize seldom select self
selfish sell seller semi send sender senile senior sense sensor sent sentry sequel sequin serene
serf serif serious sermon serpent servant serve server service session set setback setter setting
settle settler seven sever several severe sew sewer sewn shabby shack shade shadow shady shaft
shaggy shake shaken shaker shaky shale shall shallow sham shame shampoo shank shanty shape shard
share shark sharp sharply shatter shave shawl she sheaf shear shed sheen sheep sheer sheet shelf
shell shelter sheriff shield shift shifty shimmer shin shine shiny ship shipload shipmate shipment
shipyard shire shirk shirt shiver shoal shock shod shoe shoebox shoehorn shoelace shone shoo shook
shoot shop shopper shore shorn short shortcut shortly shot should shout shove shovel show showboat
showcase showdown shower shown showroom showy shrank shred shrew shrewd shriek shrill shrimp shrine
shrink shroud shrub shrug shrunk shudder shuffle shun shunt shut shutter shuttle shy shyly shyness
sick sickle sickly sickness side sidearm sidecar sidekick sideline sideshow sidestep sidewalk
sideways siege sieve sift sigh sight sign signal signpost silence silent silk silken silky sill
silly silo silt silver similar simmer simple simply sin since sincere sinful sing singe singer
single sink sinker sinner sip siphon sir sire siren sister sit site six sixteen sixth sixths sixty
size sizzle skate skater skein sketch skew skewer ski skid skier skiff skill skillet skim skin
skinless skinny skip skipper skirt skit skulk skull skunk sky skylark skylight skyline skyward slab
slack slain slam slang slant slap slash slat slate slaw slay sled sleek sleep sleeper sleepy sleet
sleeve sleigh slender slept slew slice slick slid slide slider slight slim slime slimy sling slink
slinky slip slipknot slipper slit slither sliver slog slogan sloop slop slope sloppy slosh slot
sloth slouch slow slowdown slowly sludge slug slum slumber slump slung slunk slur slurp slush sly
slyly smack small smart smash smear smell smelly smelt smile smirk smite smith smock smog smoke
smoky smooth smote smother smudge smug snack snag snail snake snaky snap snapper snappy snapshot
snare snarl snatch sneak sneaker sneaky sneer sneeze snide sniff snip snipe snippet snob snoop
snooty snooze snore snort snout snow snowball snowbank snowdrop snowfall snowman snowshoe snowy snub
snuff snug snuggle snugly so soak soap soapbox soapy soar sob sober social society sock socket sod
soda sodden sofa soft softball soften softly softness software soggy soil solar sold soldier sole
solely solemn solid solo solve somber some somebody somehow someone sometime somewhat son song
songbird songbook sonic sonnet soon soot soothe sooty soprano sorbet sore sorely sorrow sorry sort
sought soul soulless sound soup sour source south sow sown soy soybean spa space spade spam span
spar spare spark sparkle sparrow sparse spat spawn speak speaker spear special speck sped speech
speed speedy spell spelt spend spent spew sphere spice spicy spider spike spiky spill spilt spin
spinach spindle spine spinet spinner spiny spiral spire spirit spit spite splash splice splint
splinter split spoil spoilt spoke spoken sponge sponsor spoof spook spooky spool spoon spore sport
sporty spot spotless spotty spouse spout sprain sprang sprat sprawl spray spread spree sprig spring
sprinkle sprint sprite sprout spruce sprung spry spud spun spur spurn spurt spy squad squall square
squash squat squawk squeak squeal squeeze squid squint squire squirm squirrel squirt stab stable
stack staff stag stage stagger staid stain stair stairway stake stale stalk stall stammer stamp
stand stank stanza staple star stardust stare starfish stark starless starling starlit starry start
starter startle starve stash state stately static station statue stave stay steady steak steal
stealth steam steamer steamy steed steel steely steep steeple steer stellar stem stench step stereo
stern stew stick sticker sticky stiff stifle stile still stilt sting stinger stingray stingy stink
stinky stint stir stirrup stitch stoat stock stockpot stocky stodgy stoic stoke stole stolen stomach
stomp stone stony stood stool stoop stop stopgap stopper store stork storm stormy story stout stove
stow strain strand strange strap straw stray stream street stress stretch strewn strict stride
strike string strip stripe stripy strive strode stroke stroll strong strove struck strum strung
strut stub stubby stuck stud student studio study stuff stuffy stumble stump stumpy stun stung stunk
stunt sturdy sty style stylish suave sub subject submit subside subtle subway success such suck
sudden suds sue suede suet suffer sugar sugary suggest suit suitcase suite suitor sulk sulky sullen
sultan sultry sum summer summit summon sun sunbeam sunburn sundae sundial sundown sung sunhat sunk
sunken sunlamp sunless sunlight sunlit sunny sunrise sunroof sunset sunshade sunshine sunspot suntan
sup super superb supper supple supply support suppose supreme sure surely surf surface surfer surge
surgeon surly surname surprise survey sushi suspect swab swain swallow swam swamp swan swap swarm
swat swath sway swear sweat sweater sweaty sweep sweet sweetly swell swept swerve swift swiftly swig
swill swim swimmer swine swing swipe swirl swish switch swollen swoon swoop sword swore sworn swum
swung symbol syrup system
tab tabby table tablet tacit tack tackle tacky taco tact tactful tad tadpole taffy tag tail tailcoat
tailgate tailless tailor tailpipe tailspin tailwind taint take taken takeover talc tale talent talk
talker tall tally talon tame tamper tan tandem tang tangent tangle tangy tank tankard tanker tap
tape taper tapir tar tardy target tarn tarp tart task tassel taste tasty tat tatty taught taunt taut
tavern tawny tax taxi tea teacake teach teacher teacup teal team teammate teamwork teapot tear
teardrop tearful tearoom teary tease teaspoon teatime teddy tee teem teen teeth tell teller temper
tempest temple tempo tempt ten tenant tend tender tendon tennis tenor tense tent tenth tepid term
tern terrace terrier terror terse test tester testy tether text textbook texture than thank thankful
that thatch thaw the theater thee theft their them theme then theory there thereby these they thick
thicket thief thigh thimble thin thing think thinker third thirst thirsty thirty this thistle thorn
thorny those thou though thought thrash thread threat three threw thrice thrift thrifty thrill
thrive throat throb throne throng through throw thrown thrush thrust thud thumb thump thunder thus
thy thyme tiara tic tick ticket tickle tidal tide tidy tie tier tiger tight tighten tightly tile
till tilt timber time timeless timeline timely timer timid tin tinder tine tinge tingle tinker
tinkle tinsel tint tiny tip tipsy tiptoe tire tireless tiresome tissue title to toad toast toaster
today toddle toddler toe toenail toffee tofu toga together toil token told toll tollgate tomato tomb
tomcat tome tomorrow ton tone tongue tonic tonight tonsil too took tool toolbox toolkit toot tooth
toothy top topcoat topic topknot topmost topple topsail topside topsoil torch tore torn tornado
torrent torso tortoise toss tot total tote totem totter touch tough tour tourist tout tow toward
towel tower town township towpath toxic toxin toy trace track tract tractor trade trader traffic
tragic trail trailer train trainer trait tram tramp trample trap trash trashy travel trawl tray
treacle tread treasure treat treaty tree treetop trek trellis tremble tremor trench trend trendy
trial triangle tribal tribe tribute trice trick trickle tricky trifle trill trim trinket trio trip
triple triplet trite trivial troll trolley troop trooper trophy trot trouble trough trout trove
trowel truce truck trudge true truffle truly trump trumpet trunk trust trusty truth try tub tuba
tubby tube tuber tuck tuft tug tugboat tulip tumble tummy tuna tune tuneful tuner tunic tunnel
turban turf turkey turn turnip turnout turnover turnpike turret turtle tusk tutor tutu tux twang
tweak tweed tweet twelve twenty twice twig twin twine twinkle twirl twist twister twit twitch
twitter two tycoon type typeface typhoon typical tyrant
udder ugly ultra umbrella umpire unable unaware unborn uncle uncover uncut under underarm undercut
underdog underfed undergo underlay underway undid undo undone undue unduly uneasy uneven unfair
unfit unfold unhappy unhook unicorn uniform unify union unit unite unjust unkind unknown unless
unlike unlit unload unlock unlucky unmade unpack unpaid unpin unplug unread unreal unrest unripe
unroll unruly unsafe unsaid unseen unsold unsung unsure untidy untie until unto untold untrue unused
unusual unveil unwell unwind unwise unwrap unzip up upbeat update upend upfront upgrade upheld
uphill uphold upkeep upland uplift upon upper upright uproar uproot upset upshot upside upstage
upstairs upstart upstream uptake uptown upturn upward upwind urban urchin urge urgent urn us usable
usage use useful useless user usher usual usually utmost utter
vacant vacuum vague vain vainly vale valet valid valley valor value valve vampire van vandal vane
vanilla vanish vanity vapor variety various vary vase vast vastly vat vault veal veer vehicle veil
vein velvet vendor venom vent venture verb verbal verdict verge verse version verve very vessel vest
vet veto vex via vial vibe vibrant vicar vice victim victor video vie view viewer vigil vigor vile
villa village villain vine vinegar vineyard vintage vinyl viola violet violin viper viral virus visa
visible vision visit visitor visor vista vital vivid vixen vocal voice void volcano vole volley volt
volume vote vouch vow vowel voyage vulture
wacky wad waddle wade wader wafer waffle waft wag wage wager wagon wagtail waif wail waist wait
waiter waive wake wakeful waken walk walker walkway wall wallaby wallet wallow walnut walrus waltz
wan wand wander wane want war warble warbler ward warden wardrobe ware warhead warlock warlord warm
warmly warmth warn warning warp warpath warrant warren warrior warship wart warthog wartime warty
wary was wash washbowl washer washout washroom washtub wasp waste watch watchdog water waterway
watery watt wave waver wavy wax waxwork waxy way wayside wayward we weak weaken weakly weakness
wealth wealthy wean weapon wear wearing weary weasel weather weave weaver web webcam website wed
wedding wedge wee weed weedy week weekday weekend weekly weep weepy weigh weight weir weird welcome
weld well welt went wept were west western wet wetland wetness whack whale wharf what whatever wheat
wheel wheeze whelk when whenever where whereas wherever whet whether whey which whiff while whim
whine whip whippet whir whirl whisk whisker whisper whistle white whiten whiz who whoa whoever whole
wholly whom whose why wick wicked wicker wicket wide widely widen widget widow width wield wife wig
wiggle wigwam wild wildcat wildfire wildlife wildly wildness will willing willow wilt wily wimp
wimpy win wince winch wind windbag windfall windless windmill window windpipe windsock windward
windy wine wing wingless wingspan wingtip wink winner winter wintry wipe wiper wire wiretap wiry
wisdom wise wisely wish wishbone wishful wisp wispy wistful wit witch with withdraw wither withhold
within without witness witty wives wizard wobble wobbly woe woeful wok woke woken wolf wolves woman
wombat women won wonder woo wood woodcut wooded wooden woodland woodpile woodshed woodwind woodwork
woodworm woody woof wool woolen woolly wooly woozy word wordless wordplay wordy wore work workbook
workday worker workload workman workout workroom workshop world worldly worm worn worry worse
worship worst worth worthy would wound wove woven wow wrap wrapper wrath wreak wreath wreck wren
wrench wrest wrestle wriggle wring wrinkle wrist writ write writer written wrong wrongly wrote wrung
wry
yacht yak yam yank yap yard yarn yawn yea year yearbook yearly yearn yeast yell yellow yelp yen yes
yet yeti yew yield yodel yoga yogurt yoke yolk yon yonder yore you young your yours yourself youth
yucky yummy
zany zap zeal zealous zebra zenith zero zest zesty zigzag zinc zing zip zipper zippy zone zoo zoom
