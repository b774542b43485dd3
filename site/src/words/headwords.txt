a aback abbey abbot abide ability able aboard abound about above abroad abrupt absence absent absorb
absurd abuse abuzz accent accept access accord accost account accuse ace ache achieve acid acidic
acorn acquire acre acrid acrobat across act action active actor actual acute adapt add adder address
adept adhere adjoin adjust admire admit ado adobe adopt adore adorn adrift adult adverse advert
advice advise affable affair affect affirm afford afloat afoot afraid aft after again against age
ageless agency agenda agent agile agleam aglow ago agony agree ah aha ahead ahoy aid aide ail aim
aimless air airborne aircraft airfield airless airline airlock airmail airplane airport airship
airtight airway aisle ajar akin alarm alas album alcove ale alert algae alias alibi alien alight
align alike alive all allege alley allow alloy allude allure ally almond almost alms aloe aloft
alone along aloof aloud alpaca alpine already also altar alter alto always am amass amateur amaze
amazing amber amble amen amend amiable amid amidst amiss among amount amp ample amulet amuse an
anagram analyst anchor anchovy ancient and anew angel anger angle angry animal ankle annoy annual
anoint anon another answer ant anteater antenna anthem anthill anti antique antler anvil anxiety
anxious any anybody anyhow anymore anyone anything anytime anyway anywhere apart ape apex apiece app
appeal appear append apple apply apprise apricot apron apt arbor arc arcade arch archer archway
arctic ardent ardor are area arena argue aria arid arise ark arm armada armband armchair armful
armless armor armory armpit armrest army aroma arose around arrange array arrest arrival arrive
arrow art artful article artisan artist artless artwork as ascend ash ashamed ashen ashore aside ask
askew asleep aspect aspen aspire assail assault assent assert assess asset assign assist assume
assure aster astray asylum at ate athlete atlas atom atop attach attack attain attempt attend attest
attic attire attract auction auditor august auk aunt aura austere author auto autumn avail avenue
average avert avid avocado avoid await awake awaken award aware awash away awe awesome awful awhile
awkward awl awning awoke awry ax axe axis axle aye azure
babble babe baboon baby back backbone backdoor backdrop backfire backhand backing backlog backpack
backside backup backward backwash backyard bacon bad bade badge badger badly baffle bag bagel
baggage baggy bagpipe bail bailiff bait bake baker bakery balance balcony bald bale ball ballad
ballet ballgame balloon ballot ballpark ballroom balm balmy balsam bam bamboo ban banana band
bandage bandanna bandit bane bang banger bangle banish banjo bank bankbook banker banknote banner
banquet banshee banter baptism bar barb barber bard bare barefoot barely bargain barge bark barley
barn barnyard baron barrel barren barrier barter base baseball baseline basement bash bashful basic
basil basin basis bask basket bass bassoon baste bastion bat batch bath bathe bather bathrobe
bathroom bathtub baton batter battery battle bauble bawl bay bayou bazaar be beach beacon bead
beagle beak beaker beam bean beanbag beanie beanpole bear beard bearer bearing beast beastly beat
beater beating beauty beaver became because beckon become bed bedbug bedpan bedpost bedrock bedroll
bedroom bedside bedtime bee beech beef beehive beeline been beep beer beeswax beet beetle befall
before beg began beggar begin begonia beguile begun behalf behave behind behold beige being belch
belief believe bell bellboy belle bellhop bellow belly belong beloved below belt bench bend beneath
benefit benign bent bequest beret berry berth beside best bestow bet betray better between bevel
beware beyond bias bib bicker bicycle bid bidder bide big bike biker bile bill billion bin binary
bind binder binding bingo biology birch bird birdbath birdcage birdcall birdseed birdsong birth
birthday biscuit bishop bison bit bite bitten bitter black blacken blackout blade blame blanch bland
blank blanket blare blast blatant blaze blazer bleach bleak bleat bled bleed blemish blend blender
bless blew blimp blind blindly blink blip bliss blister blithe blob bloc block bloke blond blood
bloom blossom blot blouse blow blown blowout blowpipe blue bluebell bluebird bluff blunder blunt
blur blurt blush bluster boa boar board boast boat boatyard bob bobbin bobcat bode body bog boggle
bogus boil boiler bold boldly bolt bomb bombard bomber bonbon bond bone bonfire bongo bonnet bonus
bony boo book bookcase bookend booking booklet bookmark bookshop bookworm boom boon boost booster
boot booth bootlace border bore boredom born borne borrow boss bossy botch both bother bottle bottom
bough bought boulder bounce bouncy bound bounty bouquet bout bow bower bowl bowler bowline box
boxcar boxer boy boyhood boyish brace bracelet bracken bracket brag braid brain brainy brake bramble
bran branch brand brandy brash brass brat brave bravely bravery brawl brawn brawny bray brazen
breach bread break breaker breath breathe bred breed breeze breezy brew brewer bribe brick bride
bridge brief briefly brigade bright brim brine bring brink briny brisk briskly bristle brittle broad
broaden broadly broil broke broken bronze brooch brood brook broom broth brother brought brow brown
brownie browse bruise brush brutal brute bubble bubbly buck bucket buckle bud buddy budge budget
buffalo buffer buffet bug buggy bugle build builder built bulb bulge bulk bulky bull bulldog bullet
bullfrog bullhorn bullock bullring bully bumble bump bumper bumpy bun bunch bundle bung bungle bunk
bunker bunny bunting buoy burden bureau burger burglar burly burn burner burnt burp burr burrito
burrow burst bury bus bush bushy busily bust bustle busy but butcher butler butter button buy buyer
buzz buzzard buzzer by bye bygone byte
cab cabbage cabin cabinet cable cache cackle cacti cactus cad cadence cadet cafe cage cake calf call
caller calling calm calmly calorie calves cam came camel cameo camera camp camper campfire camping
campsite campus can canal canary cancel candid candle candy cane cannon cannot canoe canopy canteen
canter canvas canyon cap capable cape caper capital capsule captain captive captor capture car
carafe caramel carat caravan carbon carcass card cardigan care career carefree careful careless
cargo carnival carol carp carpet carport carrier carrot carry cart cartel carton cartoon carve
carver carving cascade case cash cashew cashier casing casino cask casket cast casting castle casual
cat catalog catcall catch catcher catchy catfish catnap catnip cattle catty catwalk caught cause
caution cave cavern cavity caw cease cedar cede ceiling celery cell cellar cello cement cent center
central century cereal certain chafe chaff chain chair chalk chalky champ chance change channel
chant chaos chap chapel chapter char chard charge chariot charity charm charmer chart charter chase
chaser chasm chat chatter chatty cheap cheapen cheaply cheat check checkout cheek cheeky cheer
cheery cheese cheesy cheetah chef chemist cherish cherry chess chest chestnut chew chewy chick
chicken chide chief chiefly child children chili chill chilly chime chimney chimp chin china chip
chipmunk chirp chirpy chisel chive choice choir choke chomp choose chop choppy chord chore chorus
chose chosen chow chowder chronic chubby chuck chuckle chug chunk chunky church churn chute cider
cigar cinder cinema circle circuit circus cite citizen city civic civil civilly clack clad claim
clam clammy clamp clan clang clank clap clash clasp class classic classy clatter clause claw clay
clean cleaner cleanly clear clearly cleaver clef clench clerk clever click client cliff climate
climb climber clinch cling clingy clinic clink clip clipper cloak clock clod clog clone close
closely closer closet closing closure clot cloth clothe cloud cloudy clove clover clown club
clubroom cluck clue clump clumsy clung cluster clutch clutter coach coal coarse coast coaster coat
coating coatrack coax cob cobble cobbler cobra cobweb cockatoo cockpit cocky cocoa coconut cocoon
cod coddle code coffee coffer coffin cog coil coin cola cold coldly collar collect college colon
colony color colt column comb combat combine come comedy comely comet comfort comfy comic comical
coming comma command commend comment commit common commute compact company compare compass compete
compile complex comply compose compost compute con conceal concept concern concert conch concise
condemn condor conduct cone confess confide confirm conform confuse conjure conker connect conquer
consent consist console consul consult consume contact contain contend content contest context
contour control convent convert convey convict convoy coo cook cookbook cooker cookie cookout cool
cooler coolly coop coot cop cope copier copious copper copy copycat coral cord cordial core cork
corn corncob corner corny coronet correct corsair corset cosmetic cosmos cost costly costume cot
cottage cotton couch cougar cough could council count counter country county coup couple coupon
courage courier course court cousin cove coven cover covet cow coward cowbell cowboy cower cowgirl
cowhand cowshed cowslip coy coyote cozy crab crack cracker crackle cradle craft crafty crag cram
cramp crane crank cranky cranny crash crass crate crater crave craving crawl crayon craze crazy
creak creaky cream creamy crease create creator credit creed creek creep creeper creepy cremate
crepe crept crest crevice crew crib cricket cried crime crimson cringe crinkle crisp crispy critic
croak crock crook crooked croon crop cross crouch crouton crow crowbar crowd crown crucial crude
cruel cruelly cruelty cruise cruiser crumb crumble crumpet crumple crunch crusade crush crust crusty
crutch crux cry crypt crystal cub cube cubicle cuckoo cud cuddle cuddly cue cuff cull culprit cult
culture cunning cup cupboard cupcake cur curable curator curb curd curdle cure curfew curious curl
curler curly current curry curse cursor curt curtail curtain curtsy curve curvy cushion cushy cusp
custard custom cut cutback cute cutlass cutlet cutout cutter cutting cycle cyclist cyclone cymbal
dab dabble dad daddy daft dagger daily dainty dairy dais daisy dale dam damage dame damp dampen
damper damsel dance dancer dandy danger dangle dank dapper dare dark darken darkly darkness darkroom
darling darn dart dash data date dawn day daybreak daydream daylight daylong daytime daze dazzle
deacon dead deadline deadlock deadly deaf deal dealer dealing dealt dear dearly death deathly debate
debt debtor decade decay deceive decent decide decimal deck deckhand declare decline decode decoy
deed deem deep deepen deeply deer default defeat defect defend defense defiant define deflate
deflect deform deft deftly defy degree delay delete deli delight deliver dell delta delude deluge
delve demand demo demon den denote dense densely dent dental dentist deny depart depend depict
deplete deport deposit depot deprive depth deputy derail derive descend desert deserve design desire
desk despair despise dessert destroy detach detail detain detect deter develop device devil devious
devise devote devour devout dew dial dialect diamond diary dice dictate did die diet differ dig
digest digger digit dignity dilute dim dime dimly dimmer dimple din dine diner dinghy dingo dingy
dinner dip diploma dipper dipstick dire direct dirt dirty disarm disc discard disco disease dish
dishpan disk dislike dismal dismay dismiss display dispose dispute distant distinct distort disturb
ditch diva dive diver divide divine dizzy do doable dock dockyard doctor dodge dodo doe does dog
doghouse dogwood doing dole doll dollar dolphin dolt domain dome don donate done donkey donor donut
doodle doom door doorbell doorknob doormat doornail doorpost doorstep doorstop doorway dorm dose dot
dote double doubly doubt dough doughnut dour douse dove dovetail dowdy down downcast downfall
downhill download downpour downside downtown downward downwind downy doze dozen drab draft drag
dragnet dragon drain drake drama drank drape drastic draw drawback drawer drawing drawl drawn dread
dream dreamer dreamt dreamy dreary dredge drench dress dresser drew dribble dried drier drift
drifter drill driller drink drinker drip drive driven driver driveway drizzle droll drone drool
droop drop droplet drove drown drowsy drum drumbeat drummer drunk dry dryer dual dub duchess duck
duckling duct dud dude due duel duet dugout duke dull duly dumbbell dummy dump dumpling dunce dune
dungeon dunk duo dupe durable during dusk dusky dust dustbin duster dustpan dusty dutiful duty duvet
dwarf dwell dwelt dye dynamic dynamo
each eager eagerly eagle ear eardrum earful earl earlobe early earmark earmuff earn earnest earning
earplug earring earshot earth earthy earwig ease easel easily east eastern easy eat eatable eaten
eater ebb ebony echo eclipse ecology economy edge edging edgy edit edition editor educate eel eerie
effect effort egg eggcup eggplant eggshell ego egret eight eighth eighty either eke elapse elastic
elbow elder elderly eldest elect elegant elegy element elephant eleven elf elfin elite elk elm elope
else elude elves email embark embassy ember emblem embrace emerald emerge eminent emit emotion
emperor empire employ empty emu emulate enable enact encase enchant enclose encore end endear
endgame ending endless endow endure enemy energy enfold enforce engage engine engrave engulf enigma
enjoy enlarge enlist enough enrage enrich ensue ensure entail enter entice entire entitle entity
entry envious envoy envy epic episode epoch equal equally equator equip era erase ere erode err
errand error erupt escape escort essay essence estate esteem etch etching eternal ethical evade eve
even evening evenly event ever every everyday everyone evict evident evil evoke ewe exact exactly
exalt exam examine example exceed excel except excess excite exclaim exclude excuse execute exert
exhale exhaust exhibit exile exist exit exotic expand expect expel expert expire explain explode
exploit explore export expose express extend extent extinct extra extract extreme eye eyeball
eyebrow eyeful eyelash eyelet eyelid eyesight eyesore
fable fabled fabric face facet facial facing fact factor factory fad fade fail failing failure faint
faintly fair fairly fairness fairway fairy faith fake falcon fall fallen false falter fame family
famine famous fan fanatic fancy fanfare fang fantasy far fare farewell farm farmer farmhand farmland
farmyard fashion fast fasten fat fatal fate father fathom fatigue fatty faucet fault favor fawn fax
faze fear fearful fearless feast feat feather feature fed federal fedora fee feeble feed feedback
feeder feeding feel feeler feeling feet feline fell fellow felt fen fence fend fender feral fern
ferret ferry fertile fervent festive festoon fetch feud fever few fewer fib fiber fickle fiction
fiddle fiddler fidget field fiend fierce fiery fiesta fife fifteen fifth fifties fifty fig fight
fighter figure file filing fill fillet filling filly film filter filth filthy fin final finale
finally finance finch find finder finding fine finger finish finite fir fire firearm fireball
firebird firefly fireman fireside firewall firewood firework firm firmly first fish fishbowl
fishcake fishhook fishnet fishtail fishy fist fit fitness fitter fitting five fix fixing fixture
fizz fizzle fizzy fjord flab flabby flag flagon flagpole flagship flail flair flak flake flaky flame
flamingo flank flannel flap flapper flare flash flashy flask flat flatfish flatly flatten flatter
flaunt flavor flaw flax flea fleck fled flee fleece fleet flesh flew flex flick flicker flier flight
flimsy flinch fling flint flip flipper flirt flit float floater flock floe flood floor flop floppy
flora floral floss flour flourish flout flow flower flown flu flue fluent fluff fluffy fluid fluke
flung flurry flush fluster flute flutter flux fly flyer flywheel foal foam foamy focal focus foe fog
foggy foghorn foil fold folder foliage folio folk folklore follow follower folly fond fondly
fondness font food fool foolish foot footage football footfall foothill foothold footless footman
footnote footpath footrest footsore footstep footwear footwork for forage foray forbid force ford
fore forearm forecast forehand forehead foreign forest forever forge forget forging forgive forgo
forgot fork forklift forlorn form formal format former formula forsake fort forte forth fortune
forty forum forward fossil foster fought foul found founder fountain four fourth fowl fox foxglove
foxhole foxhound foxtrot foxy foyer fraction fragile frail frame frank frankly frantic fraud fray
freak freckle free freedom freely freeway freeze freezer freight frenzy fresh freshen freshly fret
friar fridge friend frighten frill frilly fringe frisk frisky fritter fro frock frog from frond
front frost frosty froth frothy frown froze frozen frugal fruit fruity fry fudge fuel fulfill full
fully fumble fume fun fund funeral fungi fungus funnel funny fur furious furnace furnish furrow
furry further fury fuse fuss fussy futile future fuzz fuzzy
gable gadget gag gain gainful gait gal gala galaxy gale gall gallant gallery galley gallon gallop
gambit gamble gambler game gamer gander gang gangway gannet gap gape garage garb garbage garden
gargle garland garlic garment garnet garret garter gas gash gasket gasp gate gatepost gateway gather
gaudy gauge gaunt gauze gave gavel gawk gaze gazebo gazelle gazette gear gecko geese gel gem gender
gene general generic genial genie genius genre gentle gently genuine gerbil germ gesture get geyser
ghastly ghost ghostly ghoul giant gibbon giddy gift gifted gig giggle gild gill gilt gimmick gin
ginger gingerly giraffe gird girder girdle girl girth gist give given giver glacier glad gladden
glade gladly glamour glance gland glare glass glassy glaze gleam glean glee gleeful glen glib glide
glider glimmer glimpse glint glisten glitter gloat glob global globe gloom gloomy glorious glory
gloss glossy glove glow glue glum glutton gnat gnaw gnome gnu go goad goal goalpost goat gobble
goblet goblin god goddess godly godson goes goggles going gold golden goldfish goldmine golf golfer
gondola gone gong goo good goodbye goodie goodness goods goodwill gooey goofy goon goose gopher gore
gorge gorilla gory gosling gossip got gouge gourd gourmet govern gown grab grace grade gradual graft
grail grain gram grammar grand grandly grandma grandpa granny grant grape graph grapple grasp grass
grassy grate grater grating grave gravel gravely gravity gravy gray graze grease greasy great
greatly greed greedy green greet grew grey grid griddle grief grieve griffin grill grim grimace
grime grimly grimy grin grind grinder grip gripe grit gritty grizzly groan grocer groggy groom
groove groovy gross grotto ground group grouse grove grovel grow grower growl grown growth grub
grubby grudge gruel gruff grumble grumpy grunt guard guess guest guide guild guile guilt guilty
guise guitar gulch gulf gull gully gulp gum gumball gumdrop gummy gun gunner guppy guru gush gust
gusto gusty gut gutter guy guzzle gym
ha habit habitat hack had haddock hag haggle hail hair hairball hairband haircut hairline hairnet
hairpin hairy hale half halfway halibut hall hallmark hallway halo halt halter halves ham hamlet
hammer hammock hamper hamster hand handbag handball handbell handbook handcart handcuff handful
handhold handle handler handmade handout handrail handsaw handset handsome handy hang hangar hanger
hanging hangout happen happily happy harass harbor hard hardback harden hardly hardship hardware
hardwood hardy hare harm harmful harmless harmony harness harp harpoon harsh harshly hart harvest
has hash haste hasten hastily hasty hat hatband hatbox hatch hatchet hate hateful hath hatless
hatpin hatter haul haunch haunt have haven havoc hawk hay haystack hazard haze hazel hazelnut hazy
he head headache headband header heading headlamp headland headless headline headlock headlong
headrest headroom headset headway headwind heady heal healer health healthy heap hear heard hearing
heart hearten hearth hearty heat heater heath heave heaven heavenly heavily heavy hedge hedgehog
hedgerow heed heel heft hefty height heir held hell hello helm helmet help helper helpful helping
helpless hem hemp hen hence her herald herb herd here hereby herein hermit hero heroes heroic
heroine heron herring hers herself hew hewn hex hexagon hey hi hiccup hidden hide hideous high
highland highly highness highway hijack hike hiker hill hillside hilltop hilly hilt him himself hind
hinder hinge hint hip hippo hire his hiss history hit hitch hive hoard hoarse hoary hoax hob hobble
hobby hoe hog hogwash hoist hold holder holding hole holiday hollow holly holy home homeland
homeless homely homemade homesick hometown homeward homework hone honest honesty honey honk honor
hood hoodie hoof hoofbeat hook hoop hooray hoot hooves hop hope hopeful hopeless hopper horde
horizon horn hornet horrid horse horsefly hose host hostel hostess hostile hot hotbed hotdog hotel
hothouse hotline hotpot hotshot hound hour hourly house housefly housing hovel hover how however
howl hub hubcap huddle hue huff hug huge hugely hulk hull hum human humane humble humbly humid humor
hump hunch hundred hung hunger hungry hunk hunt hunter hurdle hurdler hurl hurry hurt hurtful hurtle
husband hush husk husky hustle hut hutch hydrant hyena hymn hype
i ice iceberg icebox icecap icicle icing icon icy idea ideal ideally idiom idle idly idol if igloo
ignite ignore ilk ill illegal illness image imagine immense immerse imp impact impair impart implore
imply import impose impress improve impulse in inborn inbound inch incite incline include income
indeed indent index indigo indoor indoors induce indulge inept inert inertia infant infect infer
infest inflate inform inhale inherit initial inject injure injury ink inkpot inkwell inky inland
inlet inmate inn inner input inquire inquiry insect insert inside insight insist insole inspect
inspire install instant instead instep insult intact intake integer intend intense intent intern
into invade invent inverse invest invite invoke involve inward ion iota irate ire iris irk irksome
iron ironing irony is island isle isolate issue it itch itchy item its itself ivory ivy
jab jack jackal jackdaw jacket jackpot jade jagged jaguar jail jam jamb jangle janitor jar jaunt
jaunty javelin jaw jawbone jay jazz jazzy jealous jeans jeep jeer jelly jerky jersey jest jester jet
jetty jewel jiffy jig jiggle jigsaw jilt jingle jinx job jobless jockey jog jogger join joiner joint
joke joker jokester jolly jolt jostle jot jotting journal journey joust jovial joy joyful joyous
joyride jubilee judge jug juggle juggler juice juicy jumble jumbo jump jumper jumpy jungle junior
juniper junk juror jury just justice justify jut
kale kayak kazoo kebab keel keen keenly keep keeper keg kelp kennel kept kernel kestrel ketchup
kettle key keyboard keyhole keynote keypad keystone keyword khaki kick kickback kicker kid kidney
kill killer killing kiln kilo kilt kimono kin kind kindle kindling kindly kindness kindred king
kingdom kingpin kink kinship kiosk kipper kiss kit kitchen kite kith kitten kitty kiwi knack knave
knead knee kneecap kneel knelt knew knife knight knit knives knob knock knoll knot knotty know known
knuckle koala
lab label labor laborer lace lack lacy lad ladder ladle lady ladybird ladybug lag lager lagoon laid
lain lair lake lakeside lamb lame lament lamp lamppost lance land landfall landfill landing landlady
landless landline landlord landmark landward lane lank lanky lantern lanyard lap lapdog lapel lapse
laptop larch lard larder large largely lark larva lasagna laser lash lass lasso last lasting latch
late lately latent later lathe latter lattice laud laugh laughter launch launcher laundry lava
lavish law lawful lawless lawn lawsuit lawyer lax lay layer layout laze lazily lazy lea leach lead
leaden leader leaf leaflet leafy league leak leaky lean leaning leant leap leapt learn learner lease
leash least leather leave leaver leaves leaving lecture led ledge ledger lee leech leek leer leeway
left leg legacy legal legally legend legion legless legroom legwork leisure lemon lemur lend lender
length lengthy lenient lens lent lentil leopard less lessen lesser lesson lest let lethal letter
lettuce level lever liable liar liberty library lice license lick lid lie lieu life lifeboat
lifeless lifelike lifeline lifelong lifespan lifetime lift lifter light lighten lighter lightly
likable like likely liken likeness likewise lilac lily limb lime limerick limit limited limo limp
limy line linear linen liner lineup linger lining link lint lion lioness lip lipstick liquid lisp
list listen listing lit litany literal lithe litter little live lively liver livid living lizard
llama lo load loaf loafer loam loan loathe loaves lob lobby lobe lobster local locale locate loch
lock locker locket lockout locust lodge lodger lodging loft lofty log logbook logger logic logical
logjam logo loin loll lone lonely loner lonesome long longing look lookout loom loon loop loophole
loopy loose loosely loosen loot lop lope lord lordly lore lose loser loss lost lot lotion lotus loud
loudly lounge lounger lousy lout lovable love lovebird lovely lover lovesick low lower lowland lowly
lox loyal loyalty lozenge lucid luck luckily lucky lug luggage lull lullaby lumber lump lumpy lunar
lunch lunchbox lung lunge lurch lure lurid lurk lush lute luxury lynx lyre lyric
ma macaw mace machine mad madam madcap madden made madly madness magic magical magician magnet
magpie maid maiden mail mailbag mailbox mailing mailman main mainland mainly mainsail maize majesty
major make maker making male malice mall mallard mallet malt mammal mammoth man manage manager
mandate mane mangle mango mangy manhole mania manic mankind manly manner manor mansion mantle manual
many map maple mapping mar marble march mare margin marina marine mariner mark markdown marker
market marking marmot maroon marrow marry marsh mart martin marvel mascara mascot mash masher mask
mason mass massive mast master mastiff mat matador match mate math matter mature mauve maw maximum
may maybe mayhem mayor maypole maze me mead meadow meager meal mealtime mean meaning meanly meant
meantime measure meat meatball meaty medal meddle media medic medical medium medley meek meekly meet
meeting meld mellow melody melon melt member memo memory men menace mend mental mention mentor menu
meow mercury mercy mere merely merge merit mermaid merry mesh mess message messy met metal mete
meteor meter method mew mice mid midday middle midnight midst midway might mighty migrate mild
mildew mildly mile milepost milk milkmaid milkman milky mill million millpond mime mimic mince mind
mindful mindless mine miner mineral mingle minimal minimum mink minnow minor minstrel mint minty
minus minute miracle mire mirror mirth miser misfit mishap mislead miss missing mission mist mistake
misty misuse mite mitt mitten mix mixer mixture moan moat mob mobile mock mode model modern modest
modify module moist moisten moisture mojo molar moldy mole molehill molten mom moment monarch money
mongrel monitor monk monkey monocle monster month monthly moo mood moody moon moonbeam moonless
moonlit moonrise moonshot moonwalk moor mooring moose mop mope moped moral morale more morning morph
morsel mortal mortar mosaic mosque moss mossy most mostly motel moth mother motif motion motive
motley motor motto mound mount mountain mourn mouse mousy mouth move mover movie mow mower much muck
mud muddle muddy mudflat muffin muffle muffler mug mugging muggy mulch mule mull mum mumble mummy
munch mundane mural murk murky murmur muscle muse museum mush mushroom mushy music musical musing
musk musket muskrat musky mussel must mustang mustard muster musty mutant mute mutely mutiny mutt
mutter mutton mutual muzzle my myriad myself mystery mystic myth
nab nag nail naive naked name nameless namely nanny nap nape napkin napping narrate narrow nasal
nasty nation native natural nature naughty naval navy nay near nearby nearly neat neatly neatness
neck necklace neckline necktie nectar need needle needless needy neglect neither neon nephew nerd
nerve nervous nervy nest nestle net netball nettle network neutral neutron never new newly news newt
next nib nibble nice nicely niche nick nickel nickname niece nifty nigh night nightcap nightly nil
nimble nine ninety ninja ninth nip nipper nippy nit no noble nobly nobody nod node noise noisy nomad
none nonsense nonstop noodle nook noon noontime noose nope nor norm normal north nose nostril nosy
not notable notary notch note notebook notepad nothing notice notify notion nought noun nourish
novel novelty novice now nowhere nozzle nub nuclear nudge nugget nuisance numb number numeric nun
nurse nursery nurture nut nutmeg nutshell nutty nuzzle nylon nymph
oaf oak oaken oar oasis oat oatcake oath oatmeal obelisk obey object oblige oblong oboe obscure
observe obtain obvious occupy occur ocean ocelot octave octopus odd oddball oddity oddly oddness ode
odor of off offbeat offend offer offhand office officer offset offshoot offshore offside oft often
ogle ogre oh oil oilcan oily okay old olden older olive omelet omen ominous omit on once one ones
oneself ongoing onion only onset onto onus onward onyx ooh oops ooze opal opaque open opener opening
openly opera operate opinion oppose opt option or oracle oral orange oration orator orb orbit orca
orchard orchid order ore organ organic origin ornate orphan osprey ostrich other otter ouch ought
ounce our ours oust out outback outbreak outburst outcast outcome outcrop outcry outdo outdoor
outdoors outer outfield outfit outgrow outing outlast outlaw outlay outlet outlier outline outlive
outlook outpost output outrage outran outright outrun outset outside outsmart outward outwit oval
oven over overall overcast overcoat overcome overdo overdone overdue overeat overfeed overfill
overflow overgrow overhand overhang overhaul overhead overhear overheat overland overlap overload
overlook overlord overly overpaid overpass overripe overrule overrun overseas oversee overstep overt
overtake overtime overtone overturn overwork ow owe owl own owner ox oxen oxide oxygen oyster ozone
pa pace pacer pack package packer packet pact pad paddle paddock padlock page pageant pager pagoda
paid pail pain painful painless paint painter pair pairing pajamas pal palace palate pale pall
pallet palm paltry pamper pamphlet pan pancake panda pane panel pang panic pansy pant panther pantry
pants papaya paper parable parade paradox parasol parcel parch pardon pare parent parfait paring
parish park parka parking parlor parrot parry parse parser parsley parsnip parson part partial
parting partly partner party pass passage passbook passer passing passion passive passkey passport
password past pasta paste pastel pastime pastor pastry pasture pasty pat patch patchy patella patent
path pathway patient patio patrol patron patter pattern patty pause pave paw pawn pay payable
payback payday payer payload payment payoff payroll pea peace peach peacock peak peaky peal peanut
pear pearl peasant peat pebble pecan peck peckish pedal peddle peddler peek peel peep peer peg
pelican pellet pelt pen penalty pencil pendant penguin pennant penny pension pensive pent peony
people pep pepper per percent perch perfect perform perfume perhaps peril period perish perk perky
permit persist person pert pervade pesky pest pester pet petal petite petty petunia pew pewter
phantom pharaoh phase phone photo phrase physics pi pianist piano piccolo pick picker picket picking
pickle picky picnic picture pie piece pier pierce piety pig pigeon piglet pigment pigpen pigsty
pigtail pike pile pilgrim pill pillage pillar pillow pilot pimple pin pinball pincer pinch pine ping
pinhead pinhole pink pint pinwheel pioneer pious pip pipe pipeline piper piranha pirate pistol
piston pit pita pitch pitcher pitfall pith pithy pitiful pity pivot pixel pixie pizza pizzazz
placard place placid plague plaid plain plainly plait plan plane planet plank planner plant planter
plaque plaster plastic plate plateau platform platoon platter play playbook player playful playmate
playpen playroom playtime plaza plea plead please pleat pledge plenty pliers plod plop plot plotter
plover plow ploy pluck plucky plug plum plumb plumber plume plump plunder plunge plunger plural plus
plush ply plywood poach poacher pocket pod podium poem poet poetry point pointer poise poison poke
polar pole policy polish polite polka poll pollen pollute polo pomp pompous pond ponder pony pooch
poodle pool poor poorly pop popcorn pope popgun poppy popular porch pore pork porpoise port portal
porter portion portly portray pose poser posh possess possum post postage postal postbox postcard
poster posting postman postmark posture posy pot potato potent pothole potion potter pottery pouch
pounce pound pour pout poverty powder power prairie praise prance prank prawn pray prayer preach
precede precise predict preen prefer prefix prelude premium prep prepare present preside press
presume pretend pretty pretzel prevail prevent prey price prick prickly pride priest prim primary
prime primer prince print printer prior prism prison privacy private prize pro probe problem proceed
process prod prodigy produce product profile profit program project prom promise promote prompt
prone prong proof prop proper prophet propose prosaic prose prosper protect protein protest proud
proudly prove proven proverb provide provoke prow prowl prowler proxy prudent prune pry pub public
publish puce puck pucker pudding puddle pudgy puff puffin puffy pug pull pulley pullover pulp pulpit
pulse puma pump pumpkin pun punch puncture pungent punish punk punt punter puny pup pupil puppet
puppy pure purely purge purple purpose purr purse pursue push pushcart pushy put putrid putty puzzle
pylon pyramid pyre python
quack quail quaint quake qualify quality quarry quart quarter quartet quartz quash quay queasy queen
quell quench query quest queue quibble quiche quick quickly quiet quietly quill quilt quince quip
quirk quirky quit quite quiver quiz quota quote
rabbit rabid raccoon race racer racing rack racket radar radiant radiate radical radio radish radius
raffle raft rafter rag rage ragged ragtime raid rail railroad railway rain rainbow raincoat raindrop
rainfall rainy raise raisin rake rally ram ramble rambler ramp rampage rampart ran ranch rancher
rancid random rang range ranger rank ranking ransom rant rap rapid rapidly rapier rapper rapt raptor
rare rarely rascal rash rasp rat rate rather rating ratio ration rattle ratty rave raven ravine raw
ray raze razor reach react reactor read reader readily reading ready real reality realize really
realm ream reap reaper rear reason rebel recall recap recede receipt receive recent recess recipe
recital recite reckon reclaim recoil record recount recover recruit recycle red redeem redhead
redness redo redone reduce redwood reed reef reek reel ref refer referee refill refine reflect
reform refrain refresh refuge refund refuse regain regal regard regatta region regret regroup
regular reign rein reindeer reject rejoice rejoin relate relax relay release relent relic relief
relieve relish rely remain remake remark remedy remind remnant remorse remote remove rename rend
render renew rent rental repaid repair repay repeat repel repent replace replica reply report
reprint reptile request require rerun rescue resent reserve reset reside resign resin resist resolve
resort resound respect rest restful restless restore result resume retail retain retell retire
retiree retold retort retrace retreat return reuse rev reveal revenue revere reverse revert review
revise revive revoke revolt revolve reward rewind rhino rhubarb rhyme rhythm rib ribbon rice rich
richly rid ridden riddle ride rider ridge rife rifle rift rig rigger rigging right rightly rigid
rile rim rime rind ring ringer ringlet ringside ringtone ringworm rink rinse riot rip ripe ripen
ripper ripple rise risen riser rising risk rite ritual ritzy rival river rivet roach road roadside
roadway roadwork roam roar roast rob robber robe robin robot robust rock rocker rocket rocky rod
rode rodent rodeo roe rogue role roll roller romance romp roof roofless rooftop rook rookie room
roommate roomy roost rooster root rope rose rosebud rosette rosewood roster rosy rot rotate rote
rotor rotten rough roughly round roundly rouse rout route router routine rove rover row rowboat
rowdy rower royal royally royalty rub rubber rubbish rubble ruby rudder ruddy rude rudely rue rueful
ruff ruffian ruffle rug rugby rugged ruin ruinous rule ruler ruling rum rumble rumor rump rumpus run
runaway rune rung runner runny runoff runt runway rural ruse rush rust rustic rustle rusty rut
saber sac sachet sack sacred sad sadden saddle sadly sadness safe safely safety sag saga sage said
sail sailboat sailing sailor saint saintly sake salad salary sale salmon salon saloon salsa salt
salty salute salvage salve same sample sampler sand sandal sandbag sandbank sandbar sandbox sandman
sandpit sandwich sandy sane sang sanity sank sap sapling sapphire sappy sardine sari sash sass sassy
sat satchel satin satire satisfy sauce saucer sauna sausage savage save saver saving savor savvy saw
sawdust sawhorse sawmill sawyer sax say saying scab scald scale scallop scalp scaly scam scamp
scamper scan scanner scant scanty scar scarab scarce scare scarf scarlet scary scat scatter scene
scenery scenic scent scepter scheme scholar school science scissors scoff scold scone scoop scooper
scoot scooter scope scorch score scorer scorn scour scout scowl scram scrap scrape scraper scratch
scrawl scream screech screen screw scribble scribe script scroll scrub scud scuff scuffle scum
scuttle sea seabed seabird seafood seagull seahorse seal seam seaman seaport sear search seashell
seashore seasick seaside season seat seaweed second secret sect section sector secure sedan see seed
seedless seedy seek seeker seem seen seep seer seesaw seize seldom select self selfish sell seller
semi senate senator send sender senile senior sense sensor sent sentry sequel sequin serene serf
series serif serious sermon serpent servant serve server service serving session set setback setter
setting settle settler seven seventh seventy sever several severe sew sewer sewn shabby shack
shackle shade shading shadow shady shaft shaggy shake shaken shaker shaky shale shall shallot
shallow sham shame shampoo shank shanty shape shapely shard share shark sharp sharpen sharply
shatter shave shaving shawl she sheaf shear sheath shed sheen sheep sheer sheet shelf shell shelter
sherbet sheriff shield shift shifty shimmer shin shine shiner shingle shiny ship shipload shipmate
shipment shipyard shire shirk shirt shiver shoal shock shod shoe shoebox shoehorn shoelace shone
shoo shook shoot shooter shop shopper shore shorn short shortcut shorten shortly shot should shout
shove shovel show showboat showcase showdown shower showing shown showroom showy shrank shred shrew
shrewd shriek shrill shrimp shrine shrink shrivel shroud shrub shrug shrunk shudder shuffle shun
shunt shut shutter shuttle shy shyly shyness sibling sick sicken sickle sickly sickness side sidearm
sidecar sidekick sideline sideshow sidestep sidewalk sideways siding siege sieve sift sigh sight
sign signal signing signpost silence silent silk silken silky sill silly silo silt silver similar
simmer simple simply sin since sincere sinful sing singe singer single sink sinker sinner sip siphon
sir sire siren sister sit site sitter sitting six sixteen sixth sixths sixty size sizzle skate
skater skein sketch skew skewer ski skid skier skiff skill skillet skim skimmer skin skinless skinny
skip skipper skirt skit skulk skull skunk sky skylark skylight skyline skyward slab slack slacken
slacker slain slam slammer slander slang slant slap slash slat slate slaw slay sled sleek sleep
sleeper sleepy sleet sleeve sleigh slender slept slew slice slicer slick slicker slid slide slider
slight slim slime slimy sling slinger slink slinky slip slipknot slipper slit slither sliver slog
slogan sloop slop slope sloppy slosh slot sloth slouch slow slowdown slowly sludge slug slum slumber
slump slung slunk slur slurp slush sly slyly smack small smart smartly smash smear smell smelly
smelt smile smirk smite smith smock smog smoke smoker smoky smolder smooth smote smother smudge smug
smuggle snack snag snail snake snaky snap snapper snappy snapshot snare snarl snatch sneak sneaker
sneaky sneer sneeze snide sniff sniffle snip snipe snippet snob snoop snooty snooze snore snorer
snorkel snort snout snow snowball snowbank snowdrop snowfall snowman snowshoe snowy snub snuff snug
snuggle snugly so soak soap soapbox soapy soar sob sober social society sock socket sod soda sodden
sofa soft softball soften softly softness software soggy soil sojourn solar sold soldier sole solely
solemn solid solo soloist solve somber some somebody somehow someone sometime somewhat son song
songbird songbook sonic sonnet soon soot soothe sooty soprano sorbet sore sorely sorrow sorry sort
sorter sought soul soulful soulless sound soundly soup sour source south sow sown soy soybean spa
space spade spam span spangle spaniel spanner spar spare spark sparkle sparrow sparse spat spatula
spawn speak speaker spear special species specify speck specter sped speech speed speedy spell spelt
spend spender spent spew sphere spice spicy spider spike spiky spill spilt spin spinach spindle
spine spinet spinner spiny spiral spire spirit spit spite splash splice splint splinter split
splutter spoil spoiler spoilt spoke spoken sponge sponsor spoof spook spooky spool spoon spore sport
sporty spot spotless spotter spotty spouse spout sprain sprang sprat sprawl spray spread spree sprig
spring sprinkle sprint sprite sprout spruce sprung spry spud spun spur spurn spurt sputter spy squad
squall square squarely squash squat squawk squeak squeal squeeze squid squint squire squirm squirrel
squirt stab stable stack staff stag stage stagger staid stain stair stairway stake stale stalk stall
stallion stamina stammer stamp stand stank stanza staple star stardust stare starfish stark starless
starling starlit starry start starter startle starve stash state stately static station statue
status statute stave stay steady steak steal stealth steam steamer steamy steed steel steely steep
steeple steer stellar stem stench stencil step stereo sterile stern sternly stew steward stick
sticker sticky stiff stiffen stiffly stifle stile still stilt sting stinger stingray stingy stink
stinky stint stipple stir stirrup stitch stoat stock stocking stockpot stocky stodgy stoic stoke
stole stolen stomach stomp stone stony stood stool stoop stop stopgap stopper storage store stork
storm stormy story stout stove stow strain strand strange strangle strap straw stray stream street
stress stretch strewn strict stride strife strike striker string strip stripe stripy strive strode
stroke stroll stroller strong strove struck strum strung strut stub stubble stubby stuck stud
student studio study stuff stuffy stumble stump stumpy stun stung stunk stunner stunt sturdy sty
style stylish suave sub subdue subject submit subside subtle suburb subway succeed success such suck
sudden suds sue suede suet suffer suffix sugar sugary suggest suit suitcase suite suitor sulfur sulk
sulky sullen sultan sultry sum summer summit summon sun sunbeam sunburn sundae sundial sundown sung
sunhat sunk sunken sunlamp sunless sunlight sunlit sunny sunrise sunroof sunset sunshade sunshine
sunspot suntan sup super superb supper supple supply support suppose supreme sure surely surf
surface surfer surge surgeon surly surname surplus surprise survey survive sushi suspect suspense
sustain swab swagger swain swallow swam swamp swan swap swarm swat swath sway swear sweat sweater
sweaty sweep sweeper sweet sweeten sweetly swell swept swerve swift swiftly swig swill swim swimmer
swindle swine swing swinger swipe swirl swish switch swollen swoon swoop sword swore sworn swum
swung symbol symptom syrup system
tab tabby table tablet tacit tack tackle tacky taco tact tactful tactic tad tadpole taffy tag tail
tailcoat tailgate tailless tailor tailpipe tailspin tailwind taint take taken takeover taking talc
tale talent talk talker tall tally talon tame tamer tamp tamper tan tandem tang tangent tangle tangy
tank tankard tanker tanner tap tape taper tapir tapper tar tardy target tariff tarn tarp tarry tart
task tassel taste taster tasting tasty tat tattoo tatty taught taunt taut tavern tawny tax taxi tea
teacake teach teacher teacup teal team teammate teamwork teapot tear teardrop tearful tearoom teary
tease teaser teaspoon teatime teddy tedious tee teem teen teeth teethe tell teller temper tempest
temple tempo tempt ten tenant tend tender tenderly tendon tennis tenor tense tent tentacle tenth
tepid term termite tern terrace terribly terrier terrify terror terse test tester testify testy
tether text textbook texture than thank thankful that thatch thaw the theater thee theft their them
theme then theorem theory therapy there thereby therein thereof these they thick thicken thicket
thickly thief thigh thimble thin thing think thinker thinly thinner third thirst thirsty thirty this
thistle thorn thorny thorough those thou though thought thrash thread threat three threw thrice
thrift thrifty thrill thriller thrive throat throb throne throng through throw thrown thrush thrust
thud thumb thump thunder thus thwart thy thyme tiara tic tick ticket tickle tickler tidal tide tidy
tie tier tiger tight tighten tightly tile tiling till tiller tilt timber time timeless timeline
timely timer timid timing tin tinder tine tinge tingle tinker tinkle tinsel tint tiny tip tipper
tipsy tiptoe tire tireless tiresome tissue title to toad toast toaster tobacco today toddle toddler
toe toenail toffee tofu toga together toggle toil token told toll tollgate tomato tomb tomcat tome
tomorrow ton tone tongue tonic tonight tonsil too took tool toolbox toolkit toot tooth toothy top
topcoat topic topknot topmost topper topping topple topsail topside topsoil torch tore torment torn
tornado torrent torso tortoise toss tot total totally tote totem totter toucan touch tough toughen
tour tourist tout tow toward towel tower town township towpath toxic toxin toy trace tracer tracing
track tracker tract tractor trade trader traffic tragedy tragic trail trailer train trainer trait
traitor tram tramp trample trap trapeze trapper trash trashy travel trawl tray treacle tread treadle
treasure treat treaty tree treetop trek trellis tremble tremor trench trend trendy trial triangle
tribal tribe tribute trice trick trickle tricky trident trifle trill trim trimmer trinity trinket
trio trip triple triplet tripod trite trivial troll trolley troop trooper trophy trot trotter
trouble trough trounce trouser trousers trout trove trowel truce truck trudge true truffle truly
trump trumpet trunk trust trusty truth try tub tuba tubby tube tuber tuck tuft tug tugboat tulip
tumble tumbler tummy tuna tundra tune tuneful tuner tunic tuning tunnel turban turbine turf turkey
turmoil turn turning turnip turnout turnover turnpike turret turtle tusk tussle tutor tutu tux twang
tweak tweed tweet tweezer twelfth twelve twenty twice twiddle twig twin twine twinge twinkle twirl
twist twister twit twitch twitter two tycoon type typeface typhoon typical typist tyrant
udder ugly ukulele ultra umbrella umpire unable unaware unbent unbolt unborn uncle unclean unclear
uncoil uncork uncover uncut undead under underarm undercut underdog underfed undergo underlay
underway undid undo undone undress undue unduly unearth uneasy unequal uneven unfair unfed unfit
unfold unhappy unhinge unhook unicorn uniform unify union unique unit unite unjust unkempt unkind
unknown unlace unless unlike unlit unload unlock unlucky unmade unmask unpack unpaid unpin unplug
unravel unread unreal unrest unripe unroll unruly unsafe unsaid unseat unseen unsold unsound unsung
unsure untamed untidy untie until unto untold untried untrue unused unusual unveil unwell unwind
unwise unworn unwrap unzip up upbeat update upend upfront upgrade upheld uphill uphold upkeep upland
uplift upon upper upright uproar uproot upset upshot upside upstage upstairs upstart upstream uptake
uptown upturn upward upwind urban urchin urge urgent urn us usable usage use useful usefully useless
user usher usual usually utensil utility utmost utter utterly
vacant vaccine vacuum vague vaguely vain vainly vale valet valiant valid valise valley valor value
valve vampire van vandal vane vanilla vanish vanity vapor variant variety various vary vase vast
vastly vat vault veal veer vehicle veil vein velvet vendor venom vent venture veranda verb verbal
verdict verge verify verse version versus verve very vessel vest vet veteran veto vex via viaduct
vial vibe vibrant vibrate vicar vice vicious victim victor victory video vie view viewer viewing
vigil vigor vile villa village villain vine vinegar vineyard vintage vinyl viola violent violet
violin viper viral virtue virus visa visible vision visit visitor visor vista vital vivid vixen
vocal voice void volcano vole volley volt volume vote voter vouch voucher vow vowel voyage vulture
wacky wad waddle wade wader wafer waffle waft wag wage wager waggle wagon wagoner wagtail waif wail
waist wait waiter waitress waive wake wakeful waken walk walker walkway wall wallaby wallet wallow
walnut walrus waltz wan wand wander wane want war warble warbler ward warden wardrobe ware warfare
warhead warlike warlock warlord warm warmer warmly warmth warn warning warp warpath warrant warren
warrior warship wart warthog wartime warty wary was wash washbowl washer washing washout washroom
washtub wasp waste watch watchdog watcher water waterway watery watt wave waver wavy wax waxwork
waxy way wayside wayward we weak weaken weakling weakly weakness wealth wealthy wean weapon wear
wearing weary weasel weather weave weaver web webcam website wed wedding wedge wee weed weeder weedy
week weekday weekend weekly weep weepy weigh weight weighty weir weird welcome weld welder welfare
well welt went wept were west western wet wetland wetness whack whale whaler wharf what whatever
wheat wheel wheeze wheezy whelk when whenever where whereas wherever whet whether whey which whiff
while whim whimper whimsy whine whip whippet whir whirl whisk whisker whisper whistle white whiten
whittle whiz who whoa whoever whole wholly whom whopper whose why wick wicked wicker wicket wide
widely widen widget widow widower width wield wife wig wiggle wigwam wild wildcat wildfire wildlife
wildly wildness will willful willing willow wilt wily wimp wimpy win wince winch wind windbag
windfall winding windless windmill window windpipe windsock windward windy wine wing wingless
wingspan wingtip wink winner winning winter wintry wipe wiper wire wiretap wiring wiry wisdom wise
wisely wish wishbone wishful wisp wispy wistful wit witch with withdraw wither withhold within
without witness witty wives wizard wobble wobbly woe woeful wok woke woken wolf wolves woman wombat
women won wonder woo wood woodcut wooded wooden woodland woodpile woodshed woodwind woodwork
woodworm woody woof wool woolen woolly wooly woozy word wordless wordplay wordy wore work workbook
workday worker working workload workman workout workroom workshop world worldly worm worn worry
worse worsen worship worst worth worthy would wound wove woven wow wrangle wrap wrapper wrath wreak
wreath wreck wrecker wren wrench wrest wrestle wriggle wring wringer wrinkle wrist writ write writer
writhe writing written wrong wrongly wrote wrung wry wryly
yacht yak yam yank yap yard yarn yawn yea year yearbook yearly yearn yeast yell yellow yelp yen yes
yet yeti yew yield yodel yoga yogurt yoke yolk yon yonder yore you young your yours yourself youth
youthful yucky yummy
zany zap zeal zealot zealous zebra zenith zero zest zesty zigzag zinc zing zip zipper zippy zombie
zone zoo zoom
