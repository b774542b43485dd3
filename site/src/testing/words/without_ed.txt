a abacus abbess abbey abbot abode absence abuser abyss acacia acetate acid acme acolyte acorn acquit
acre acreage action actor ad adage adagio addend adder adept adieu admin adobe adult advent adverb
advert aerial aerie affair afghan agate agave agency agenda agent agony ah airbag airbase airfare
airing airline airway aisle albino album alcove alder ale alibi alien alkali alley almond aloe aloha
alp alpaca alpha altar alto alum amen amoeba amour ampere amputee amulet analog and anemone angel
angler angora animal ankle anklet annual anode anorak ant ante anthem antic antique antler anvil
anyway aorta apex aphid apiary apogee apostle app apple applet apron aqua arbor arcade archer ardor
area arena argyle aria arise ark armada armful armlet armoire armory armpit army aroma arrow arson
art artery article artist ascent ascot ash aside asp aspect aspen aspic asset aster asylum athlete
atlas atoll atom atrium attic auger auk aunt auntie aunty aura aurora auto autumn avatar avenue
aviary avowal awake awl awning axiom axle axon aye azalea babe baboon backer backhoe backup bagel
bagful bagpipe baker bakery ballad ballet balm balsam bamboo banana bandit bane banger bangle banjo
banker banner banshee baobab barber bard barn baron basalt basic basin basket bass bather batik
baton bauble bayou bazaar beacon beagle beak beaker beanie bear bearer beast beat beater beau beauty
beaver become bedbug bedpan bedside bedsore bedtime bee beech beehive beeper beer beet beetle befall
beget begin behind behold beige being belfry belief bell belle bend bender beret berg berm berry
beset beside bestir bet beta bettor bevy bezel bib bid bidder bidet bier bigot bigwig biker bikini
bilge billet binary bind binder bingo biome biped biplane birch bird birdie bishop bisque bistro bit
bite biter bitmap bitter blah blazer bleed blimp blintz blob bloc bloke blond blonde blood blouse
blow blower blowup boa boar boater bobbin bobcat bodice body boiler bolero bomber bonbon bonfire
bongo bonnet bonsai bonus bookie boomer boon boor booth bootie booty bosom bot bough bounty bout
bovine bowel bower bowler bowline boxcar boxer boxful boy bozo bra bracer bramble bran brandy brass
brat bravo break breed brewer briar bride brie brig brigade bring brink brioche brittle brogue
bromide bronco brooch broom broth brow brownie brute buckeye budgie buggy bugler build bulb bull
bummer bumper bun bungee bunion bunny bur bureau burger burial burner burr burro bursar burst busboy
bushel busker buster butler buy buyer buyout buzzer bye bygone bylaw byline byte byway byword cabal
cabana cabbage cabbie cabin caboose cachet cactus cad cadence cadet cadre cafe caftan caiman cairn
calico caliph caller calorie cam camber camel cameo camera camper campus canal canape canard canary
cancer candid candle canine cannon canon canton cantor canvas canyon cape capful caplet capon
caprice capsule captive captor car carafe carat carbide carbine carbon carer caret cargo carob
carpal carrel carrot cartel carton carver cashew casing casino cask casket cast caste caster casual
cat catch cathode catkin catnap catsup caveat cavern cavity cay cedar cell cellar cello censer
census cent cereal cervix chaise chalet chalice chap chapel charade chard chaser chasm cheek chef
chemise cherry cherub chest chewer chick chief chili chimp chino chintz chit chive choice choir
choose chorale chord chore chump church chute cicada cider cigar cinder cinema circus citron citrus
city civet civic clan claret clause clay cleat clef cleft cliche client cliff climate clime cling
clique cloche clod closer closure clove clover coal cob cobra cobweb coccyx cockle cocoa cod coda
coder codex codger coed coffee coffer coffin cog cognac cognate cohort coif coinage coke cola cold
college collie cologne colon colony colt coma combo come comedy comer comet comic coming comma
commit commode common compel compote comrade conch concur condo condor cone confer conga conker
consul convoy cooker cookie cooler coot copay copier copper copse copter coral corgi corn cornea
cornet cornice corona corps corpse corpus corral corsage cortex cosine cost cot coterie cottage
cougar county coup coupe coupon cousin cove coven covert covey coward cowboy cowhide cowl cowpoke
coyote crag cranny cravat craw crazy creche credo creed creek creel crepe crevice crier crime crock
crocus crone crony crotch cruet crumb crutch crux crypt cub cubby cubicle cubist cubit cuckoo cud
cuisine cult cupcake cupful cupola cur curd curfew curio curler curlew cursor cusp cuspid custom cut
cuticle cutie cutlet cutoff cutout cutter cyborg cyclone cynic cyst czar dad daddy daemon dagger
dahlia daily dainty dairy dais daisy dale damask dame damper damsel damson dancer dandy danger dark
dasher day daybed daycare deacon deal dealer dean dear dearie death debacle debt debtor decade decaf
decal deceit decor deep defense degree deist deity deli dell delta demise demon den denial denim
denture depot depth deputy derby desk despot deuce device devotee dewlap diadem dialog diary diatom
dictum diesel dieter dig digger digit dime dimmer dimwit dinar diner dinette dinghy dingo dinner
diocese diode dioxide dipper dirge disbar disc disco discus disk dispel ditto ditty diva divan diver
divot do docent dodger dodo doe doer doggie doggy dogleg dogma doily doing dojo dollar dolly dolt
domain domino dongle donkey donor donut doodad door dork dorm dormer dory dosage dough dove dowel
downer dowry dozen drab draftee dragon drake dram drama draw drawer dray dreg drier drink drive
driver drove drover druid drunk dryad dryer dual duchy ducky dud dude due duet duffel duffer dugong
dugout duke dummy dumper dunce dune dunker duo duplex durable duster duty duvet dyer dynamo eagle
eaglet ear earache earbud earful earl earlobe earner earwig easel eat eater eatery eave ebook eclair
edger edging edible edict edifice editor eel effigy effort eggcup eggnog ego egoist egress egret
eider eight eighth eighty elder elegy eleven elite elixir elk ellipse elm ember emblem embryo emigre
emir emirate emoji empire emu enclave endgame ending endive endnote enema enemy energy engine enigma
enmity ensign entente entity entrap entree entry envoy enzyme eon epee epic epicure episode epistle
epitome epoch equine equity era eraser erasure ermine errand error escapee escrow essence estate
ester etcher ether ethic etude eulogy euro evacuee evader eve event evil ewe ewer exam example
excess exodus expanse expat expert expiry expo extent extra extreme eyeful eyelet eyelid eyesore
fable facade facial facing fact fad failure fair fairy faith fajita faker falcon fall family famine
fandom fanfare fang fanzine farce farmer fascia fat fate faucet faun fauna feat fed fedora fee feed
feeder feel feeler feline fellow felon felony female femur fen fencer fender fern ferrule fest
fetish fetus fez fiance fiancee fiasco fiat fibber fiber fibula fief fiend fiesta fife fifth fifty
fig fight filing filler filly fin final finale finch find finder finial fink fir firing first fisher
fist fitter five fixer fixing fixture fjord flagon flair flambe flan flange flask flat flea flee
fleet flier flight fling flint floe floppy flora floral floret florin flue fluid fluke flume flunky
flurry flux fly flyer flyway foe fogy foible folder folio folk folly fondue font food foodie footer
fop forbid forego foresee forger forget forgive forgo formal format forsake fort forte fortune forty
forum fossil fount four fourth fowl foxhole foyer fracas framer franc frappe fraud freebie freeze
fresco friar friary fridge frieze frigate fright frill frock frog frond frump fryer fugue fungus
funk funny fur furnace furor fury fusion futon future fuzzy gable gadfly gadget gaff gaffe gaggle
gaiety gait gaiter gala galaxy gale galley gallon galosh gambit gamer gamete gamma gamut gander
gannet gantry garnet garret garter gasket gateau gaucho gauze gawker gazebo gazelle gazer gazette
gecko geezer geisha gelato gem gene genie genius genome genre gent gentile geode gerbil germ gerund
get getup gewgaw geyser ghetto ghoul giant gibbon giblet gill gimlet gimme ginger ginkgo giraffe
girder girl girth give given giver gizmo glade gland glen glider glob globe globule glossy glyph
gnat gnome gnu goal goalie goat goatee gob goblet goblin god godson gofer going goiter gold golfer
goner gong good goodbye goodie goon gopher gospel gourd gown grackle grader grail grain gram grand
grange granite granny grantee granule grape grass grater grave gravy grazer great grebe grenade grid
grief grind grocer groin grotto groupie grove grow grower growth grump guava guild guinea guise
guitar gulch gulf gull gullet gully gumbo gummy gumshoe gunner gunwale guppy gurney guru gusher
gusset guy gym gyro ha habit habitue hacker hackle hag haggis haiku hair hairdo hall halter hamlet
hangar hanger hangup hank hankie hanky hare harem harpy hart hasp hat hatbox hater hatpin hatred
hatter hauler haunch haven hawker hawser haymow hayride hazel header healer hear hearer hearse heart
hearth heater heath heaven heavy hectare heehaw heifer height heir heist helix hell hello helper
hemline hen her herb herbal herder heresy hermit hernia heroine heron heyday hi hiatus hickey hide
hider high hijab hiker hill hilt hind hip hipbone hippie hippo hiring hit hitter hoagie hob hobby
hobnob hobo hold holder holdup holly homage homily honcho honey honoree hoodie hookah hookup hooray
hopper horde hormone hornet horror hospice hostage hostel hostile hotbed hotcake hotdog hotel
hotline hotpot hour hovel how howler hub hubbub hubby hubcap hue hula hulk human humbug hunk hunter
hurler hurrah hurray hurt husky hut hutch huzzah hydra hyena hymn i iamb ibex ibis icebox icecap
icicle icing icon idea ideal idiocy idiom idiot idler idol idyll if igloo iguana ill imam imp impala
impasse impulse in inbox income indoor infamy infant inflow influx ingenue ingot ingrate injury
inkjet inkpot inlay inlet inmate inn inning input inroad inseam insect inset inside insole instep
intake intent intro inverse invitee inward iodide ion iota iris irony island isle islet isobar
isotope issuer it item ivory ivy jackal jade jaguar jailer jalopy jamb jammer jarful jargon jasmine
jaunt jawbone jawline jay jeep jerkin jersey jester jetty jewel jiffy jigger jigsaw job jock jogger
joiner joist joker jotter joule jowl joy joyride jubilee jug jugful juicer jujube julep jumbo jumper
jungle junior junket junkie junta jurist juror jury justice kabob kaftan karat kazoo kebab keep
keeper keg kernel ketch kettle keyhole keypad khaki kibble kicker kiddie kiddo kidnap kidney killer
kiln kilo kilt kimono kind king kiosk kipper kisser kitten kitty kiwi klaxon klutz knack knave knob
knoll know koala kook lab lacing lackey lad ladder lady lager lagoon lair laird lake lamb lamp
lancer lancet lane lapdog lapel laptop larch larder lariat larynx lass lath lathe latrine latte
laurel lava law lawn lay layette layoff layout lea leader league leakage leave leaver ledge ledger
lee leek left lefty legacy legend legion legume lei lemon lemur lend lender length lens lentil leper
lesion lessee lesson let lettuce letup levee liar libido lichen lid liege lien lifer lifter liking
lilac lily limb lime limeade limo limpet linden lineage linen liner lineup lingo lining linkage
linkup linnet lintel lion lip lipid liquid liquor lira litany liter liver livery living lizard llama
loader loafer loam loaner lobe local locale loch locker locket lockup locust lode lodger logger
logic login logjam logo logon loin loner loofah lookup loon loony looter lorry lose loser loss lot
lotion lotto lotus lout lovely lover lowlife lozenge luau luge lumen lummox lunacy lupine lurker
luster lute luxury lyceum lychee lynx lyre lyric ma macaque macaw mace machete macro madam madame
madcap mage maggot magma magnate magnet magnum magpie maid maiden mailer main make maker makeup
making malady male mall mallet mallow mama mamba mambo mamma mammal manacle manatee mane manga
manger mango manhole mania maniac manor manta mantel mantis mantle mantra manual manure maple mapper
maraca mare margin marina marine marker markup marlin marmot marquee marrow marsh mart marten martin
mascot masher mason masque mast math matinee mating matrix matron matzo maven maw maxim maybe mayfly
mayor maypole maze mead meadow meal mean meanie meat median medic medium medley meet meetup melange
melee melody melon member meme memo memoir memory mender menial menu mercy merger merino merlot mesa
metal meteor method metro mezzo miasma microbe micron midair middle midge midway mile mileage milieu
miller millet mimosa mincer miner mini minion mink minnow minuet minus minute minx miracle mirage
miser misery misfit mishap mislay missile missive mistake mister mite mitt mitten mixer mixture
mixup moat mobile mocha mocker mockup modal mode modem modern module mogul mojo molar mole mom
moment momma mommy money monger monk monocle montage month mood moped moppet moraine moral morass
moray more morel morgue morn moron morsel mortal mosque moss mote motel moth motif motive motto
mouser mousse mover movie mower muffin mugger mule mullet mum mummer mummy mural museum musher
musing musk musket muslin mussel must mutant mutt muumuu mynah myriad myrtle myth nacho nadir naiad
nanny nape napkin nappy nasal nasty nation native nature nave navel navy nay nebula necktie nectar
neon nephew nerd nerve neuron new newbie newel newt nexus nib nicety niche nickel niece night
nightie nimbus nine ninety ninja ninny ninth nipper nipple nit nitrate nitwit noble nobody node
nodule noel noggin noise nomad nominee nook noon noose norm normal notable notary notion nougat
nought noun nova novel novena novice nozzle nuance nub nude nudist nugget null nun nut nutcase
nutmeg nylon nymph oaf oak oar oat oatcake oath oblique oblong oboe oboist ocean ocelot ocher octave
octet odd oddity ode odor offcut offense office offset ogre ogress oh ohm oilcan oiler okapi oldie
olive omega omelet omen one onion onset onward opal opener opera opiate optic opus oracle oral
orange orator orb orca orchid ordeal ore organ orifice origin oriole osier osprey other otter ounce
our ouster outage outbox outcome outcry outdo outing outlay outside outtake oval ovary oven over
overage overdo oversee ovoid ovule owl owlet owner oxbow oxcart oxide oxtail oyster pa pacer packer
packet pact paddy padre paean paella pagan pager pagoda pail palace palate palette pallet palsy
panda pane pang pansy pantry papa papaya par parable pariah paring parish parity parka parlor parser
parson partake passage passer passive pasta pastel pastime pastor pastry pasty pate path patina
patio patrol patron patsy patty paunch pauper paver pawpaw pay payable payday payee payer payoff
payout pea peach peahen peanut pear pebble pecan pectin pedant peeler peeper peerage pellet pelvis
penance pennon penny peon peony percale peril period permit person peseta peso pest pestle pesto
petal petite petrel pew phaser phial phobia phoneme phony photo photon piano piazza pickax pickaxe
picker pickup pidgin pie pier piety pigeon piggy piglet pigpen pigsty pike pilaf pileup piling pill
pillow pimple pinata pincer pinhole pink pinkie pinky pint pinto pinup piper pipette pipit pippin
piracy pistil pistol piston pita piton pixel pixie pizza plaid plain planer planet plaque plasma
player plaza plea plight plinth plover ploy plugin plum plumage plural plus plush podium poem poet
pogrom policy polka pollen polo polyp pomade pomelo pommel pompom poncho pond pooch poodle pope
popgun poplar popper poppy popup porch porker portal porter poser posse possum poster posy potato
potion potty pouch powwow pox prairie praline pram prawn prayer prefer prelate prelude prepay preppy
preset priest prig primate primer prince prior priory prism prison private privet privy pro prom
promo prong propel protege proton prow proxy prude pruner psalm pub puck pueblo puffer puffin pug
puller pullet pulley pulpit pulsar puma pundit punk punter pup pupa pupil puppet puppy purist purity
purple purser pusher pushup pustule pylon pyre pyrite quad quahog qualm quark quart quasar quay
quiche quickie quid quill quince quirk quit quoit quorum quota rabbi rabbit racer racist racket
radar radial radish radius rafter ragout raider raisin ramrod ranger rapid rapier rappel rapper
raptor rapture rarity rascal rasher rating ratio rattan raven ravine raving rawhide ray razor read
reader realm reaper rebus recast recipe recluse rector red redo redraw reed reflex refuge refugee
regent regime region regret regrow rehab relic relief remake remote rental renter rep repast repay
repine reptile reread rerun resale resell resend reset residue resin respite retake retell retina
retinue retiree revenue reverie revue rewind rewrite rhino rhizome rhythm ribbon ribcage rich rid
ride rider rift rigger rigor rill rind ringer rink rioter ripoff riposte ripper riptide rise riser
rising rite ritual river roach road roadie roamer roan robber robin robot rocker rod rodent rodeo
roe rogue role roller rondo roofer rook rookie rosary rose rosette rosin roster rotary rotor router
routine rover rowan rowdy rower royal rubber rube ruble ruby ruckus rudder ruff rug ruler ruling rum
rumba rummy rump run rune rung runner runoff runt runtime runway rupee ruse russet rye saber sable
sac sachet sadist safari safe safety saga sage sailor saint sake salad salami sale salmon salon
saloon salsa salver salvo samba samosa sampan sander sapper sardine sari sarong sash satin satire
satyr saucer sauna sausage saute savant saver saving savior savory sawyer sax say saying scalar
scamp scarab scarp scene schema schism science scion sconce scone scorer scow screed scrooge scruff
scrum sea seabed sealer seance seaside seaway secant sect sector sedan sedge seek seeker seer
seizure selfie sell seller semi senate send sender senior senora sensor sentry sepal septet sequel
serape seraph serf serial serif sermon serum server servo set settee setter setup seven sewer sex
sexist sextet sexton shah shake shaker shale shaman shanty shaper shard sharer shark sharp shaver
shawl shed sheen sheer sheik sheikh shekel sherry shiner shire shirt shoal shogun shoot shot shrew
shrike shrimp shrine shrink shrub shut sickle siding siege sierra siesta sifter signer signet signup
silk sill silly simian simile sine sinew singer sink sinker sinner sinus sir siren sister sit sitar
sitcom sitter six sixth sixty skater skein skier skiff skink skit skittle skull sky skyline slab
slat slaw slayer sleaze sleep sleeve sleigh slicer slide slider sling slink slipup slit slob sloe
slogan sloop sloth sludge slurry slushy small smidge smiley smite smith smog smoker snafu snail
sniper snit snob snood snorer snout soaker social socket soda sofa softie solid solver son sonar
sonata song sonnet sorbet sore sorrel sorter sortie souffle soul sower spa spacer spat spate speak
spec speck speech spend sphere sphinx spider spiel spigot spin spindle spine spinet spire spit
spleen split spoke spore spouse sprat spread spree sprig spring sprite spud squab squad squall squib
squid stag stair stamen stance stand stanza statue stature status statute steak steal steed steeple
stein stench stereo stern stick sticky stigma stile sting stink stoat stoic stoker stole stooge
stool storage stork story stout stove strait straw street stride strike string studio stupor sty
stye sublet submit subset subtype suburb subway sudoku suede suicide suitor sulfate sulfide sultan
sumac sump sunbed sundae sundry sunhat sunrise sunset suntan super supper surety surfer surname
surtax swag swain swami swan swatch swear sweep sweet sweetie swift swim swing sword sylph synapse
synod syntax syringe syrup tabby tablet taboo taco tad tadpole taffy tagline take taker taking tale
talker talkie talon tamale tamer tandem tang tanker tanner tannin tansy taping tapir tapper tardy
tariff tarmac tarn taro tarot tarp tarpon tart tartan tartar taster tatami tavern tea teabag teacake
teach teacup teal teapot teaser teat teatime tech techie teddy teen teepee tell teller temple tempo
ten tenant tendon tenet tenner tenon tenor tenpin tenth tepee termite tern terror tester tetra
textile theft their theist theory these thigh thimble thing thingy think third thirty thistle thong
thorax thorn thrall threat three thrift throe throne throw thrush thrust thug tiara tibia tic ticker
tidbit tiff tiger tight tilde tiling tiller timbre timer timing tine tipoff tipper tirade tissue
titan tizzy toad toddy toffee toga toiler toilet token tomato tomb tomboy tomcat tome ton toner tong
tonic tonnage tonsil topaz topic topper topside toque torso tort torte tossup totem toucan toupee
toward towline town townie toxin tracer tract trader trainee trait tram trance trapeze trauma tray
treadle treaty tremor tress trestle triad tribe tribune tribute trike trio tripod trivet troika
trope trophy trough troupe trove truant truce truffle truism trunk trustee trusty truth tryout tryst
tsar tub tuba tuber tuffet tulip tummy tumor tumult tuna tundra tuner tuneup tunic tuning turbine
turbo turbot tureen turkey turner turnip turtle tusk tusker tutu tux tuxedo tweed tween twelve
twenty twerp twill twit two twosome tycoon tyke typist typo tyrant udder ukulele ulcer ulna um
umlaut unaware unbend unbind uncle undo union unit unity unmake unwind up updo uphold upland uplink
upper uproar upset upside upsurge uptake uptick upward urchin urinal urn usage user usurer uterus
utopia uvula vaccine vagary valance vale valence valise valley valve vampire van vandal vane vanity
vantage vapor vase vassal vat vector vegan veggie vehicle velour velvet vendor venom venue verb
verbal verity vermin vertex vesper vessel vestige vestry vetch vial vicar vice victim victor vicuna
viewer vigil villa village vine vintage vinyl viol viola violet violin viper virgin virtue virus
visa visage vise vision visor vista visual vital vixen vizier vocal vodka vogue vole volt voltage
volume vortex voter votive vowel vulture wader wadi wafer wagon waif waist waiter waiver walker
walkup wallet walleye walnut walrus wand wannabe warden warder ware warmer warmup warren wart washer
wasp waster watt wattage wattle way waylay wayside weapon wear wearer weaver webcam webpage website
weeder week weekly weep weeper weevil weft weir weirdo welder welt whaler whammy wharf wheat wheelie
whelk whim whimsy whiner whisky whit white whole whorl wicket widget width wiener wigwam wiki wild
wile willow wimple win winder windup winery winger winner wiper wiring wisdom wisher wisp wit witch
wizard woe wok womb wombat wonton wood woofer wool woolen woolly worker workup world worthy wraith
wren wright wring wrist writ write writer wurst yam yard yardage yarn yea yeah year yeast yen yes
yeti yew yogi yogurt yokel yolk your youth yucca yuppie yurt zany zapper zealot zebra zenith zephyr
zester zigzag zinger zinnia zircon zit zither zodiac zombie zoo zygote
