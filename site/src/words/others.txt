aah aback abaft abeam abed abject ablaze aboard about above abreast abroad abrupt absent absurd
abuzz acerbic acetic achoo achy acidic acidly acne
acrid across active actual actually acute adagio adios ado
adrift adroit advice aegis aero afar affable afield afire aflame afloat afoot afore afoul afraid
afresh aft after again against agape ageing ageism ageless aghast agile agleam aglow ago agog agro
aground ague aha ahead ahem ahoy aimless aired airless ajar akimbo akin alack alas alate albeit
albino alee alga algae algal algebra alien alike alit alive all allegro almost alms aloft aloha
alone along aloof aloud alp alpine alps already
alright also alt although alto alumna alumni always ambient
amiable amiably amid amidst amiss amity amok among amongst amoral ancient and andante anemia anemic
anew angelic angina angora angst angular anile annual anon another anti antsy anxiety anxious any
anybody anyhow anymore anyone anything anytime anyway
anywhere apace apart apathy apiary apiece apish aplenty
aplomb apparel arable arcane archaic arctic ardent ardor ardour arduous are areal argent argot
argyle arid aright arisen ark arks armless armory armour arnica arose around arras arrears arsenic
artful artless artsy artwork ashamed ashen ashore asinine askance askew aslant asleep assorted
astern asthma astir astral astray astride astute asunder ate atheist atilt atomic atonal atop atria
attar auburn audible audio aught august aural auric austere autism aver averse avian avid avidly
aware awash away aweigh awesome awful awfully awhile awkward awoke awoken awry axial axis ayah aye
ayes azure
bad bade badly baggage baleful banal banns barefoot barium barmy baronet barren basal bashful basic
basics basis bated bawdy beaten beaut beautiful beaux
became because bedding bedlam been befallen befell before began
begat begone begot begotten begun behalf beheld behest
behind beige belated beloved below bene beneath benign
bereft berserk beside besides betide between betwixt
beware beyond biceps bidden bigamy binary biology
bionic biotic biped bipolar bismuth bitten biz bizarre blah blase blatant bled blest blew bling
bliss blotto blown bluish boa boatman bodily bogus bonk bonsai boo boozy borax bore born borne boron
botany both bought bovine boyhood boyish brae braes bratty bravado bravery brawn brazen breadth bred
brevity bridal brill brio brittle bro broke broken
bromine brought bruh brutal brutally brutish built bulbous
buoyant burnt bused busing but buttery buxom bygone
cacti cactus caffeine cagey calcium calf calico
callous callow caloric calorie calves came campy cancelled
cancer candid candor cannot capable carbide cardiac
cardio careful carefully careless cargoes carnage carnal carrion
casual catfish catnip catsup cattle caught caustic caution caviar celiac central ceramic cert
certain cervix chaos chaotic chary chassis chaste chemist chess chi chia chic chiefly chiffon child
children chino chinos chintz chitin choler cholera choral chorale chose chosen chronic chummy
chutney ciao circa cis citric civic civics civil clad clarity clergy clingy clothes cloven clung
coastal cogent coir comely cometh comical complex concave concise conic conical conjoin convex
copious corps corpus cortex cos cosmic cosmos could courage covert coypu cranial crap craven crept
crimson crises crisis croup crucial crud cruddy cruelty crummy cryptic cubic cubism cubist cumin
cunning curable curious cursive cursory custody cutesy cutlery cuz cyan cyanide cyclic cynical
dado dal dapper darken darkness dashing data datum daytime deafly dealt deary deathly debris decaf
decency decent deco decorum deer defiant defunct deism delt deluxe demi demonic demure dental dermal
dermis devious devoid devout dialled dicey dicta dictum did
didst different difficult digital dignity dingo dingoes directly dirt dis
discord discus disdain disgust dismal distal distant disuse disused diurnal diverse docile does
dogged doggie doh doleful dominoes done doorman doorway
dopey dormant dorsal dosh dost doth doughy dove dozy
drachma drank drastic drat drawn dreamt drear drew drily driven dross drunken dryly dubious ducal
duchess ductile dug duh dulcet dully duly duo duple durable duress during durum dutiful dwarves
dwelt dyadic dynamic dynasty
each eager eagerly eared earnest earshot earthen earthly earwax east easter eastern eaten echoes
eclat eco ecology ecru ecstasy eczema eden edgy edible educe eek eely eerily effete egad egoism
egotism egress eighteen either elan elastic elate
elation elderly eldest electric elegant elegiac elf elfin
elfish elitism elitist else elusive elves elvish eminent emotive empathy endemic endless ennui
enough enow entire entirely entropy enure envious epoch
epochs ere ergo ergot erosion erosive erotic errant
errata erratic ersatz erst erudite especially espresso
eternal ethanol ethical ethos ethyl eunuch eureka
evasion evasive evenly ever every everyone everything
evident evilly exactly exodus exotic extant external extinct
eyeless
fab facile factual faddish fain fallen fallow fame
famed famous far faraway farther fatal fatally fated
fateful fatuous faunal faux fealty fearful feces feck fecund federal feet feral fertile fervent
fervid fess festal festive feta fetal fetid feudal fey fez fickle fie fifteen filial filmic filth
finally finery finesse finicky finis finite finny fireman firemen fiscal fishery fitful fitness
fixity flab flaccid flak flax flaxen fled flesh flew floaty floral florid floury flown fluency
fluent fluky flung focal foci foetal foliage folksy
foolish for forbade forbidden fore foreign foreman foremen
foresaw foresee forever forgave forgiven forgo forgone forgot
forgotten forlorn formal former forsaken forsook forth forward
fought fourteen fracas fragile frantic fraught freaky
fretful friable frigid frizzy fro frolicked from frontal
froze frozen frugal fuelled fug fully fulsome fungal
fungi fungus furious further furtive furze fusty futile
fuzz
gabby gaga gaiety gaily gainful gallant gallows galore gamely gamey garbage garish gaseous gassed
gastric gauche gauzy gave gee geeky geese gelid gelt genera generic genetic genial genii genteel
genuine genus geology germane gesso getup ghastly ghee ghostly gibbous gimme ginseng girlish girly
girt given glacial glamour glee gleeful glitz glitzy global gloomy glop glucose gluey gluten gnarl
gnarled gnarly gnawn gnomic godless godlike goes golden golly gone gonna goodbye goodly goodness
gooey goop goose gosh got gothic gotta gotten gouda gouty gradual gratis graven gravid gravity greed
grew grok grot grotty grown grunge grungy guano guff guile gunk gunman gunmen gusto gutless guv
gypsum
had hades hadst haggard haggis hah hairless haji
halal halcyon half halfway haloes halves handsome hanged hap
hapless haply harken harmful harmless has hast hateful
hath hatless haughty have having havoc haw haws
haywire headway heard hearken hearsay heartily heavily
heck hectic hedonic heinous held helical hellish
helpful hence hep hepatic her herbal here hereby herein hereof hereon hereto hero heroes heroism
hers herself hertz hest hewn hey hid hidden hideous hie hied hies him himself hinny his hist hither
hmm hoar hobnob hockey hogwash hokey hokum holm hols
homeless homey hominy honest honestly honesty hooey hooky hooray
hooves hopeful hopeless horrible horrid horsey horsy
hosiery hostile hourly hove how howdy however hubris
hued huh humane humanly humerus humid hummus humour
humus hung hunky hurray hurtful hydro hygiene hyper
hyssop
iamb iambic iambs ichor ick iconic ideally ides
idiocy idiotic idleness idyllic ifs igneous ignoble iliac
illegal illicit illness imagery imago immense immoral
immune impetus impious impish important inane inanely
inanity inapt inboard inborn inbound inbox inbred indeed indices indoor indoors inept ineptly inert
inexact infamy infancy infirm info infra inhuman inlaid inland inmost innards innate inner innocent
insane inshore insipid insofar instead insular insulin intact integral intel intense interior
internal internet into inutile inward inwards iodide
iodine ionic ionize irate irately irksome ironic ischia
isolated isthmus its itself
jagged jammy jaunty jealous jeez jejune jetsam jewelry jive jobless jocose jocular jocund jointly
jokey jovial joyful joyless joyous judo jujitsu just justly
kaolin kapok kaput karaoke karate karmic kebob kempt kendo kept keratin kin kindness kindred kine
kinetic kinfolk kingly kinship kinsman kinsmen kismet kith kitsch knelt knew knives knobby known koi
kosher kudos
labelled labial lactic lactose laded laden laic laid
lain laird laity lambda lambent laminar lanai lank lanolin
lapdog lardy largess largo larva larvae larval lastly lately latency lateness latent lateral
laterally latish latter lawful lawless lawman lawmen laxity layman laymen leaden leakage leant leapt
learnt least leathery led lees leeward leftist legal legally legato legged legible legit legless
lemony lenient lent leonine leprosy less lesser lest
lethal levelled lewdly lexical liable liane lib libido
lice licit lidded lief lien lieu life lifelike limbic liminal limpid limy lineal linear lineman
lingual linty lippy lire lissom lissome lit lite literal lithium litho little littoral livable livid
loath loaves lobar lobed locally loch lochs loci locus loess logical lone lonesome longish lore lorn
lost loth loutish lovable loving loyal loyally lucent lucid lucidly lucre ludic ludo luggage lumbar
lunar lupus lurid luridly lustful lustily lux luxe lyrical
macho madcap made madman madmen madness magi
magical mailman mainly makeup malaise manful mangoes manhood
manic mankind manmade many marital marly martial masonic masonry massif massive matey matins matt
maudlin mauve mawkish max maxi maxima maximal maximum may maybe mayhem mayo mazy meager meagre meant
measles measly media medial mega meh melanin melodic
men menial mensch mental mentally menthol mercury met
meta metallic meth miaow mice mid midair midday midi midland midmost midst midterm midtown midway
midweek midwife mien mike milch milkman milt
mimetic mimicked mimicry mindful minima minimal mirthful mis
miscast miserly misheard mislaid misled miso missus
mistaken mistook modal modelled modest modesty modicum modish
modular moiety moire mojo molten moly monarch monarchs monody monthly moonlit moose mopey morally
morbid mordant more mores morose mosey mosh most
mostly mothy motile motley mottoes mouldy mouthy mown much
mucous mucus mulish mumps mundane murk mutable mutual myopia myopic myrrh myself mythic
nada naff nah naif naivete naivety naked namely nano napalm nary nascent natal natch national
naughty nausea naval neap neaps nearby neath neatness
nebulae necessary nee needful needless negative neither nemesis
nether nett neural never newborn newish news next niacin nigh nightly nimbi nineteen nirvana niter
nitric nitro nitrous nob nobs nocturn nodal noes nohow noir noisome nom nomadic nominal none nonplus
nonstop nonzero noonday nope nor normally north northern
nosey not notable notably noted nous now noway
nowhere noxious nth nubile nuclear nuclei nucleus nudism nudist nudity numeric nuptial
oafish oaken oakum oared oarsman oarsmen oases oasis oast oaten oaty obese obesity obscene obtuse
obverse obvious occult oceanic octal octopi ocular
oddness odds odious odium odorous off offal offbeat
offhand offline offside oft often ogreish oho ohs oilskin olden oldish ole ominous once oneness
onerous oneself ongoing online only onshore onside onstage onto onward onwards oodles oof ooh oohed
oohs oomph oops opacity opaline ope openly opes ops optical optima optimal optimum opulent orally
orate orbital orderly ordinary organic origami original ornate ornery orotund orzo osmium osmosis
osmotic osseous ouch ought our ours outback outdid
outdo outdoes outdone outdoor outer outgo outgrew outgrown
outmost outran outward outworn ouzo ova ovate overate overdid overdo overdue overeat overlap overlay
overly overran overrun oversaw oversee overt overtly overuse ovine ovoid ovum oxen oxidize
pacific pah paid painful painless paisley pajamas palatal
pallid pally palmate palmy panache panicked panicking panicky papal
papery papyri papyrus parlous partaken partial partly
partook passe pastoral paten pater pathos patois pax
peaky peckish peevish pelagic pelf pelvic penal pence pending penne pensive pent penury peppery per
perfidy perhaps personal petite pettily pettish phalanx phew phi phlegm phlox phobic phoney phonic
phonics phooey phyla phylum physic physics picnicked
piebald pied piggish pileated pineal piney pinkish
pinnate piny pious piously pish piteous pitiful pivotal pix pizzazz placid planar playful pleasant
pled plenary plenty pliable pliancy pliant plummy plushy poetic poetry pointy pokey polar politic
pompous pooh popular porcine porous posh positive possible postal postman postmen potable potato
potatoes potency potent poultry pouty poverty pow precis precise preemie premed prepaid prepay
presto preteen pricey prickly priestly primal primo
prithee probably probity profane profuse progeny prolix
prone pronto proper prosaic prosy protean proven prowess prudent prudish psi psst psych psycho
puberty pubic public puce puerile pukka pule pulpy pungent pupae pupal purism purity pus putrid
rabid rabidly rabies racial racism racist radiant radii radix ragged ragtag rah rainless raj rakish
ramen rampant ran rancid random randy rang rapidly rapine rapt raptly rarefy rareness raring rase
rated rather rational raucous rawhide really reborn rebuilt
recency recent recently recut reddish redid redness redo
redoes redoing redone redrawn redrew redux regal regalia regally relaid relative reliant relit
remade remiss remotely renal renown repaid reran res resiny
resit resits resold restful restive restless retaken retinal retold retook
retsina revelry rewound rewritten rewrote rheumy ribald
richness rickets rickety ridden rightly rigid rigidly
rimless rimy riotous ripply risen risible rived
riven robotic robust rococo rode roguish roofless rooty
ropey roseate rostra rotten rotund roux royally
rubato rubbery rubbish rubella rudeness rueful rugged ruinous
runic runty rural ruth ruthless
sac sacral sacred sacrum sadism sadness said saintly saith salable sallow saltless same samurai sang
sanity sank sans sapid sapient sapless sardonic sat satanic sate sated satiety satiny satiric
saurian savory savoury savvy sawdust sawn scabby scalene scarves scenic schist scotch scrappy
scrawny scruff scruffy scummy scurf scurvy seaman
seamen seamless sear seasick seaward secrecy secretly secular
seedless seemly seen seepage sego seismic seldom self selfish seltzer selves seminal senile
senseless sensible sensory sensual sent sentient sepsis septa septic septum sera sere serene series
serious serous serrate serrated serried servile setal
several severely sewage sewn sexism sexist sexual
shaken shall shalt shapely she sheaf sheaves sheep
sheesh shelf shew shh shirty shod shoed shone shook
shorn should shown shrank shrift shrove shrubby shrunk shyer shyest shyly shyness sic sideways sidle
sightly silent silently silken silvan silvery similar
since sincere sinewy sinful singeing singly sinless sinuous
siree sis sizable ska skilled skyward slain slangy
slavery slavish sleaze sleety slender slept slid slightly
slily slippy slub slung slunk slyer slyest slyly
slyness smarmy smitten smokey smoothly smote snarky snazzy
sniffy snit snog snore snuck soberly sodden soever
sola solar sold solely solemn soli solidly soluble
somatic somber sombre some someday somehow someone something
sometime sometimes sone sonic sooth soreness sorta sought soulful
sourish south southern sown spacey spacy spake
spartan spatial specie species spectra sped speeded spent
spidery spilt spinal spiry spittle splashy spoilt spoked spoken sprang springy sprung spumy spun
spunk spunky stably stagy staid stamina standout
stank starless starlit stasis stately staunch steadily stealth
stellar sterile stet stoical stolen stolid stomach stomachs stood straight strata stratum stratus
streaky strewn stricken strictly stridden stringy stripy striven
strode strongly strove struck strung stuck studly stung stunk
stupid styli stylish sublet sublime subpar subsoil
subtly such sucrose suction sudden suddenly suds suety
sugary sullen sulphur sundry sung sunk sunken sunless sunlit sunup superb supine supple supra
supreme surreal svelte swam swank swarthy swept swine swirly swollen swore sworn swum swung sylvan
syrupy
tabular tacit tacitly tactful tactile taken talcum tali talky tamable tannic tantric tapas tare
tarsal tarsi tarsus tartare tartness taught tawdry taxa taxable taxon tearful tech techie techno
techs tedious teenage teensy teeth telling tempi tempura tenable tennis tensile tenuous tepid
tepidly terbium termini ternary terra terrible testate tetanus tetchy textual than that the thee
their theirs them themselves then thence there thereby
therein thereof thereon thereto these theses thesis thew
they thief thine thirteen this thither tho thorium those thou though thready threw thrice thrifty
throaty through throve thrown thru thus thy thymus thyself tidal tideway til timely timid timidly
timpani tined tinhorn tinware tiredly tireless tiresome
tiro tis titanic titular tizzy today together told
tomato tomatoes tomorrow tonal tonally toned tonight tonne tony too took tooth topical topless
topmost torc tore tori torn tornado tornadoes torpedo
torpedoes torpid torpor torrid torsion torus tosh totally totemic
tourism toward towards toxic tragic travelled traveller treeless
tribal triceps trine tritely trivia trivial trod trodden truly
tsk tubal tubular tufa tuneful turbid turgid tutti twas twee twice twiggy twilit twitchy twixt
typhoid typhus typical typify
ugh ulnae ulnar umami umm umpteen unable unaided unarmed unary unasked unaware unbent unborn unbound
uncanny uncivil unclad unclean unclear uncool uncouth
uncut undated undead under undergo understood undid
undies undo undoes undoing undone undue unduly undying unease uneasy uneaten uneven unfair unfazed
unfed unfit unfunny ungodly unhappy unheard unholy unhurt unisex unitary unjust unkempt unkind
unladen unless unlike unlined unlit unloved unlucky unmade unmanly unmet unmixed unmoved unnamed
unowned unpaid unpaved unread unready unreal unrest unripe unruly unsafe unsaid unsay unseen unsent
unset unshod unsold unsound unspent unstuck unsung unsure untamed untidy untie until unto untold
untried untrue untruth unused unusual unwary unwed unwell unwise unworn unwound upfront upheld
uphill upmost upon uppity upright upriver upscale upstage upstate uptight upward upwards upwind
urban urbane urgent uric urinary ursine usable useable useful useless usual usually uteri uterine
uterus utile utmost utopian utterly
vacant vacuity vacuous vagal vagus valiant valid validly vapid various veg vegetal veiny velar
velvety venal venial venous ventral verbal verbose verdant verdure verily vernal versus vertigo very
vestal veto vetoed vetoes via viable viably vibrant vicious vincible vinous violent viral virile
virtual viscera viscid viscose viscous vise visible visibly vita vitae vitally vitriol viva vivace
vivid vividly vocally voila volcano volcanoes voltaic voluble votive vulgar vulpine
wakeful wanna wanton warfare warlike warmish warmth wartime was washy waspish wast wastage watery
waxen waylaid wayward weakness wearily wee weekly weeny welsh went wept were wert west wettish
wharves what whee when whence where whereas whereby wherein whereof whereon whether whew which
whilst whither whitish whiz who whoa whoever wholly whom whoopee whose whoso why wicked wife wifely
wildish wilful willful willowy winded windup winless
winsome wintery winy wishful wist wistful with withal
within without witless witting wives wizened woeful woke woken wolfish wolves woman womanly women
won wooded wooden woodsy woollen wooly wore workman workmen worldly worn worse worst wot would wove
woven wrapt written wrongly wrote wroth wrought wrung wryly wuss
xeric
yah yay yeah yearly yep yet yikes yin yippee yon
yonder yore you your yours yourself yow yuan yuck yuk yum
yup
zag zags zealous zen zeroes zestful zig zigs zilch zingy zonal zoology
