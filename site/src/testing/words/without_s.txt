aback abject ablaze able abloom ably aboard about above abreast abroad abrupt absurd abusive abuzz
abysmal acerbic acetone achy acidic acne acrid across active actual acuity acumen acute adamant
addenda adipose ado adrift adroit adverse advice aegis afar affable afield afire aflame afloat afoot
afoul afraid aft after again against agape aghast agile agleam aglow ago agog aground aha ahead ahem
ahoy airily airmail airman airmen airtime airy ajar akin alas albeit albumen alfalfa algae alike
alive all almost alms aloft alone along aloof aloud alpine alright also alumna alumni always am
amazing amber ambient amiable amid amidst amino amiss amity ammo ammonia amnesia amok among amongst
amoral ample amply an anemia anemic anew angelic angina angry angst angular anime animus anise
aniseed annals anon another anted anteing anti any anyhow anymore anyone anytime apace apart apathy
apiece aplomb apparel apt aptly arable arcane archaic archly arctic ardent are argon arid arisen
arose around arsenic artful artsy arty arugula as asexual ashamed ashen ashore ashy askance askew
asleep asocial astern asthma astir astral astray astride astute asunder at ate atheism atomic atonal
atop atria auburn audible audio aught august aural austere autism avarice averse avian avid avidly
aw aware awash away awesome awful awhile awkward awoke awoken awry axial axis azure babysat backlit
bacon bad bade badly baggage baggy bah bald baldly baleful balky balmy baloney balsa bam banal
barely barium barley barman barmen baroque barren basal baseman basemen bashful basil basis bated
bathos batsman batsmen batty baud bauxite bawdy be beaded beady beaked beaten became because beck
bedlam beefy been befell before began begone begot begun behalf beheld behest belated below beneath
benign bent benzene bereft berserk bespoke bestial between betwixt beware beyond biceps bidden big
bigamy bigoted bile bipedal bipolar birdied bison bitten bitty bizarre bland blarney blase blatant
bleak bleary bled blew bliss blissed blithe blocky blooded blown bluish blurry boatman boatmen
bodied bodily boggy bogus boldly bologna bombast bondage bonny bony borax boredom born borne bossy
botanic botany both bought bouncy boyish braille brainy brash brassy bratty bravado brawn brawny
bred breezy bridal bright brimful briny brisk broad broke broken bromine bronchi broody brought
brunt brusque brutal bubbly bucolic built bulimia bulky bullion bumpy buoyant burlap burly burnt
bushy busily busing busses but butane buxom by cacao cacti cagey cagily calcium calf callow calmly
caloric calves came camphor camping candor canned cannot canny canola capable caped caraway cardiac
cardio careful carnage carnal carrion carsick catchy catgut catlike catnip cattle catty caught
causal caustic caveman cavemen caviar cayenne celery central centric certain chaff chalky chancy
chaos chaotic chaste chatty cheap cheeky cheerio cheery cheesy chervil chess chewy chic child chilly
china chirpy cholera choosy choppy choral chose chosen chronic chubby chummy chunky circa cirrus
citric civics civil clad clammy classy cleated clement clergy clever cliched clingy cloudy cloven
clumpy clumsy clung clunky coarse coastal cobalt coca cocky codeine cogent coiffed coldly colic
comely comfy comical concave concise concord coned conic conical convex coolly corned corny cosmic
cosmos costly could courage couture cowpox coy coyly cozily crabby crafty craggy cranky crass craven
creaky creamy creepy crept cress crewman crewmen cried crises crisis crispy croaky crooked croquet
croup crucial crud cruddy crude cruel crummy crusty cryptic cubic cubical cubism cuddly cueing cumin
cunning curable curly cursive curt curtly curvy cushy cute cutesy cyan cyanide cyclic cynical daffy
daft dang dank dapper darkly data daylong daytime dead deadly deaf dealt dearly dearth debris decent
decorum deeply deer defiant deft deftly defunct deluxe demonic demure dense dental dermis despite
devout dew dewy dibs dicey diction did digital dill dimly dingy dinky dint dire dirt dismal distant
ditzy diurnal diverse doable docile dodgy does doeskin doggone doleful done doorman doormen dopey
dorky dormant dormice dorsal dotage doth dotty doubly doughy dour dourly dowdy downy dozy drafty
drank drastic drat drawn dreamt dreamy dreary dressy drew dried drippy driven droll droopy dross
drowsy drunken dryly ductile dug duh dulcet dully duly dumbly dumpy dun dung duress during durum
dusk dusky dusty dutiful dwelt each eager eared early earnest earshot earthen earthy earwax easily
east eastern easy eatable eaten ebony eczema edamame edgily edgy eek eerie eerily effete egad eggy
egoism egotism eh either elan eldest elegant elegiac elf elfin elfish elitism else elusive elves
embargo emery eminent emotive endemic ennui enough entire equable ere ergo erosive errant errata
erratic ersatz erudite eternal ethanol ethical ethnic ethos euchre eureka evasive evenly ever every
evident evilly exotica extant extinct eyewear fabled facile factual fairly fallen fallow false fame
famed famous fanged far faraway farther fascism fatal fated fateful fatted fatty faulty faux fealty
fearful federal feeble feebly feet feisty fennel feral fertile fervent fervid fervor festive feta
fetal fetid feudal few fewer fickle fiddly fierce fiery filial filmy filth filthy finely finery
finite finned firelit fireman firemen firmly fiscal fishy fisted fitful fixable fizzy flab flabby
flaccid flak flaky flanged flashy flatly flax flaxen fled fleecy fleshy flew flimsy flinty flirty
florid flotsam floury flown flu fluent fluffy flung fluted flyby flybys flyleaf foamy focal foci
fodder foggy foliage folksy fond fondly footage footman footmen footsie for forbade fore foreign
foreman foremen foresaw forever forgave forgone forgot forlorn former forsook forth fought foully
foxy fragile frail frantic fraught freaky freely fresh fretful frigid frilled frilly frisky frizzy
fro frogman frogmen from frontal frosty frothy froze frozen frugal fruity frumpy full fully fulsome
fun fungal fungi funky furred furry furtive fusilli fussy fusty futile gabby gabled gaga gaily
gainful gallant galore gamely gamy gangly garbage garish garlic gassy gastric gauche gaudy gaunt
gauzy gave gawky gay gee geeky geese geez genera genial genomic genteel gently gentry genuine genus
germane ghee giddy giddyup gifted giggly gilt gingham ginseng gist glacial glad gladly glamour
glassy glee gleeful glib glibly glitz glitzy global gloom gloomy glop glucose gluey glum glumly
gluten gnarly gnocchi go godlike godly goes golden golly gone goo goodly goods gooey goofy goop
gorse gory gosh got gotten gout gowned gradual grained grainy grassed grassy gratis greasy greed
greedy grew gridded grim grime grimly grimy grisly grist gristle gritty grog groggy groovy grown
grubby gruel gruff grumpy grunge grungy guano guile guilt guilty gunfire gunk gunman gunmen gushy
gusto gusty gutsy gypsum had haggard hah haired hairy hake halal halcyon hale half halfway haloes
halves handy hangdog hangman hangmen happy hard hardly hardy harmful harsh has haste hasty hateful
hath haulage have havoc hay haywire hazily hazy he headman headmen headway heady health heard
hearsay hearted hearty heck hectic heedful hefty held helical helium helpful hemp hence here hereby
herein hereof hereto hero heroes heroism hers herself hertz hewn hey hid hidden highly hilly him
himself hirsute his hither hoarse hoary hockey hokey hokum holy homely homey hominy honest honeyed
hoodoo hooey hooky hoopla hooves hopeful horrid horsey hot hotfoot hotly hourly howdy however hued
huffy huge hugely huh hulking humane humbly humdrum humid hummus humped humph humus hung hungry
hunky hurtful hygiene hyper hyssop iambic icily ick icky iconic icy idiotic idly idyllic iffy
ignoble ilk illegal illicit imaging immense immoral immune impish impure inane inborn inbound inbred
inbuilt indeed indigo inept inert inertia inexact infirm inhuman inky inlaid inland inmost innate
inner insane insipid insofar instead insular insulin intact intense into iodine ionic irate ire
iridium irksome ironic ironing is itchy its itself jaded jagged jasper jaunty jazzy jeans jerky
jetsam jeweled jiggly jocular jovial joyful joyous judo juicy jujitsu jumpy just justly jute kale
kaput karaoke karate karma keenly kelp kept keratin kibosh kilted kilter kimchi kin kindly kindred
kinfolk kingly kinsman kinsmen kismet kith kitsch klutzy knelt knew knives knobby knotty known koi
kooky kosher krill krypton kudos kudzu labial laconic lactic lactose lacy laden laid lain laity lam
lamely languid languor lank lanky lanolin large largo larva larvae larval lasting lastly late lately
latent later latex latter lawful lawman lawmen lax laxity layman laymen lazily lazy leaden leafy
leaky leant leapt learnt least leaves led leery leeward leeway legal legato legged leggy legible
legroom legwork leisure lemony lenient lent less lesser lest lethal levity lewd lexical liable lice
lidded lieu life likable likely limbo limited limpid limply limy lineal linear lineman linemen
linseed lint lipped lit lithe lithium litmus little livable lively livid lo loath loaves lobed loci
lockjaw locus lofty logical lone lonely loopy lordly lore lost loud loudly lousy lovable lowdown
lowly lox loyal lucid lucky lucre luggage lumbago lumbar lumpy lunar lupus lurid lush lushly lustful
lusty lye lymph lyrical macabre macadam macho macrame mad made madly madman madmen magenta magi
magic magical mahjong mailman mailmen mainly maize malaise malaria malice malware maned manful mange
mangy manhood manic manila mankind manly manna mantled many marital marshy martial massive masted
maudlin mauve maxi maxima maximal may mayhem mayo mayoral me meager mealy meanly meant measly meaty
media medial meek meekly melanin melodic men menfolk mental menthol mere merely merman mermen merry
messy met methane mettle mica mice mid midday midlife midsize midst midtown midwife midyear mien
might mighty mild mildly milkman milkmen milky mindful minima minimal minty mirth misgive mislaid
misled miso missing mistook misty moated modest modicum modish modular mohair moist moldy molten
moneyed monies moody moonlit moose morale morbid mordant mores moronic morose morrow mossy most
mostly motley mousy mouthy movable mown moxie much mucky mucous mucus mud muesli muggy mulish mumps
mundane murk murky mushy music musky musty mutable mutely mutton mutual my myopia myopic myrrh
myself mythic nah naive naivete naked namely napping nary nascent natal natty nausea naval nearby
nearly neat neatly nebulae necked needful needy neither nerdy nervy nether neural never newly news
newsman newsmen newsy next nice nicely nifty nigh nil nimble nimbly nippy nirvana no nobly nodal
noes noir noisome noisy nomadic nominal none nonfat nonskid nonslip nonstop nonzero noonday nope nor
north nosy not now nowhere nth nuanced nubby nuclear nuclei nudity numbly numeric nutty oafish oaken
oarsman oarsmen oases oasis oatmeal obese obscene obtuse obverse occult oceanic octane octopi ocular
oddly odds odious of offal offbeat offhand offing offline offside oft often oily okra old olden
older on onboard once ones oneself onetime ongoing online only onrush onshore onsite onstage onto
onus onyx oodles oomph oops oozy opaque openly opium optical optimal opulent or orally oregano
organza origami ornate ornery orzo ouch ought ours ourself outdid outdone outer outgrew outran
outsize outsold outworn ova ovarian overate overdid overdue overfed overjoy overly overran oversaw
overt ovum ow owlish ox oxen oxygen ozone pacific paid painful pallid pallor paltry pampas panache
paned pants pap papacy papal papery paprika papyri parking parsley partly partook partway patchy
pathos patois payola peace peachy peaky pearly peat pebbled pebbly pekoe pelvic penal pence pendent
pending penne pensive pent penury peppy pepsin per perigee perky pert pertly pesky petaled petrol
petty pewter phew phlegm phlox phobic phooey phyla phylum pi picky piebald pied piffle pimpled
pimply pinkeye pious piquant pith pithy pitiful pivotal placid plaice playful pled plenty plexus
pliable pliant pliers plucky plywood poetry pogo poi pointy poky polar polenta polio polite pomp
pooh poor poorly popcorn poplin popular porcini pork porous portly posh postage postal postman
postmen postwar potable potash potent pouty pow precise pregame prepaid presto prewar pricey prim
primal primly prissy profuse prone pronged propane proper prosaic prose proud proven prudent pseudo
puce pudgy puerile puffy pulpy pumice punchy pungent puny pupae pure purely pus pushy putrid putty
quaint quanta quantum quartz quasi queasy quick quinine quinoa quirky quite rabble rabid rabies
racial racily racing racism racy radiant radii radium radon raffia ragged ragtag ragtime ragweed
raiment rainy rakish ramen rampant ran rancid rancor random rang rangy rapt raptly rare rarely
raring rash rashly raspy rather ratty raw rayon real realism really realty reborn rebuilt recent
rectal redid redone redrawn redrew reedy reflux regal regalia reggae regrew regrown reliant remade
remiss remorse renal rennet renown repaid replete reran resold restful restive retaken retinal
retold retook retro rewound rewrote rheumy rhubarb ribald riches richly ricotta ridden rife rigid
rime ripe risen risky risque ritzy robust rocky rococo rode romaine roomy rosily rosy rote rotten
rotund roux rubble rubella ruddy rude rudely rueful rugby rugged rumpus runic runny rural rusty
sacred sad sadism sadly safely saffron sagely saggy said sainted salable salient saline saliva
sallow salty same sandman sandmen sandy sane sanely sang sanity sank sapient sappy sarcasm sashimi
sassy sat satanic sateen satiny satiric saucy sauteed savvy sawdust sawn scabby scads scaly scampi
scant scanty scarce scary scathe scenic sciatic scree screwy scrod scuba scum scummy scurvy seaman
seamen seamy seasick seaward secular seedy seemly seen seepage seismic seldom self selves seminal
senile sensual sent sepia sepsis septic serene serfdom serge series servile sesame several severe
sewage sewn sexism sexual sexy shabby shad shady shaggy shaken shaky shall shalt shaven she sheaf
sheep shelf shifty shiny shod shoddy shone shook shorn should showman showmen shown showy shrank
shrewd shrunk shuteye shyly sick sickly sienna signage silage silent silica silicon silken silky
similar simple simply since sincere sinewy sinful singly sisal sixfold sixths sizable skimpy skinny
slain slang slangy slatted sleazy sleek sleepy sleeved slender slept slid slimy slinky sloppy slowly
slung slunk slush sly slyly smarmy smelly smitten smoggy smoky smote smudgy smug smugly smut snaky
snappy snarky snazzy sneaky snide snippy snobby snooty snot snotty snowman snowmen snowy snuck snug
snugly so soapy soccer sodden sodium soft softly soggy solar sold solely solemn soluble somber some
someday somehow someone someway sonic soon soot sooty soppy sordid sorely sorghum sorry sought
soulful soupy sourly south sown soy spacey sparse spartan spatial specked spectra sped speedy spelt
spent spicy spiffy spiky spilt spinal spiny spittle spoilt spoken spongy spooky spoor sporty spotlit
spotty sprang sprung spry spryly spun spunky sputum spyware squalid squalor stably staid stale
stamina stank stardom stark starlit starry stasis static stead stealth steamy steely stellar sterile
stimuli stingy stinky stocky stodgy stolen stolid stony stood storied stormy strange strata stratum
strewn strict strife stripy strived striven strode strong strove struck strung stubby stuck studded
stuffy stumpy stung stunk stupid sturdy suave sublime subpar subtle subtly such sucrose sudden suds
sudsy suet sugary sulfur sulky sullen sultry sumo sung sunk sunken sunlit sunny sunup superb supine
supple supreme sure surely surly surreal sushi svelte swam swampy swank swanky sweaty swept swine
swollen swore sworn swum swung syllabi sylvan syrupy tabular tacit tacky tact tactful tactile
taffeta tahini taken talc talcum tall tallow taloned tamely tangy tapas tapioca tartly tasty tatty
taught taupe taut tautly tawdry tawny taxable teak tearful teary techno tedium teenage teensy teeny
teeth tempera tempura tenable tenfold tennis tensile tepid termini terry terse testy textual than
that the thee theirs theism them then thence there therein thereof thereto theses thesis they thick
thief thine thinly this thither thorny those thou though threw thrice throes through thrown thus thy
thyme thymus thyself tidal tidily tilapia timely timid timpani tinder tinfoil tingly tinny tiny
tipsy tiptop titanic titular to today tofu togs told tonal tonight too took tooth toothed toothy
topical topmost tore torn tornado torpedo torpid torpor torrid torsion touchy tourism toxic tragic
trashy treacle trendy tribal trice tricky trig trimly tripe triply trite trivia trivial trod trodden
trout true truly tubby tubing tubular tufted tulle tuneful turbid turgid tusked twaddle twain twee
tweedy twice twilit twisty twofold typhoid typhus typical ugh ugly uh ultra umber umbra umbrage
umpteen unable unaided unasked unbaked unbent unborn unbound unbowed uncivil unclean unclear uncool
uncouth uncut undated undead under undergo undid undies undone undue unduly undyed undying unease
uneasy uneaten unequal uneven unfair unfazed unfed unfit unfroze unheard unholy unhurt unique unisex
unison unjust unkempt unkind unless unlike unlined unlit unloved unmade unmet unmixed unmoved
unnamed unpaid unpaved unquote unrated unread unreal unrest unripe unruly unsafe unsaid unsaved
unseen unsent unset unshod unsold unsound unspent unstuck unsung unsure untamed untaxed untidy until
unto untold untried untrue unused unusual unwary unwed unwell unwise unworn unwound upbeat upfront
upheld uphill upkeep upon upped upping uppity upriver upscale upstate upswept uptight uptime uptown
upwind uranium urban urbane urea urgent urine usable useful usual usury uterine utmost vacant vague
vain vainly valiant valid valor vanilla vapid vast vastly veal vegetal veined vellum venal venial
venison venous ventral verbose verdant verily vernal versus vertigo verve very via viable vibrant
vigor vile vilely vim violent viral virile virtual viscera viscose visible visored vitriol vivid
voila volcano voluble voodoo vulgar wacky waisted wakeful wan wanly wanton warfare warily warlike
warmly warmth wartime warty wary was wasabi wassail wastage watery wavy waxen waxy waylaid wayward
we weak weakly wealth wearing wedlock wee weedy weepy welfare went wept were west wetly what wheaten
whee wheezy when whence where wherein whereof whether whew whey which while whilst whiny whipsaw
whist who whoa whoever wholly whom whoopee whorled whose why whys wicked wicker wide widely wife
wifely wiggly wildly willful willing wily wimpy windy wingman wingmen winsome wintry wiry wisely
wishful wispy wistful with withal within without witted witty wives wizened wobbly woeful woke woken
wolves woman women won wonky wont wooded wooden woodsy woody wooly woozy wordy wore workman workmen
wormy worn worse worst worsted worth would wove woven wrath written wrote wrought wrung wry wryly
xenon xylem yang yarrow yay yearly yeasty yeoman yeomen yep yet yikes yin yippee yo yoga yon yonder
yore you young yours yuck yucky yule yum yummy yup zeal zeroes zestful zesty zilch zinc zippy zonal
