abacus abbey abbot ability abode absence abyss acacia accent account acid acme acorn acre acrobat
action actor actress ad adage addict addition adept adieu
adjective admiral adobe adult advent adverb advert adze aeon
aerial aerie affair agate agave agency agenda agent agony aide airline airport aisle ait album
alcove alder ale alibi alien alkali alley almond aloe alpaca alpha altar alto alum amalgam amateur
amber amen amenity amigo amino amoeba amp ampere amphora amulet anagram analog analogy anemone angel
ani animal anime anion anise ankle anklet annal anode anole anorak ant anta ante antenna anthem
anther anti antic antler anvil aorta ape apex aphid apogee apostle app apple apricot apron apse
arbor arc arcade archer area arena arete argon aria aril armada armful armpit army aroma arrival
arrow arsenal arson art artery article artisan artist artiste ascent ascot ash aside asp aspect
aspen aspic ass assay asset aster asylum athlete atlas atoll atom atrium attic auction auger augur
auk aunt auntie aura aurora auto autumn avatar avenue average aviator avocado awl awn awning axiom
axle axon azalea
babe babel baboon backup bacon bagel bagpipe bairn bakery balcony ballad ballast ballet balloon
ballot balm balsa balsam bamboo banana bandit bane bangle banjo banner banyan bap barber bard
barista barium barley barn baron barrack barrier barrow basalt basil basin basket bass bassoon bast
bastion bath bathtub baton battery bauble bazaar beacon bead beadle beagle beak beaker bean beanie
beast beau beauty beaver beck bedroom bedside bee beech beehive beer beet beetle beggar begonia
being bel belfry belief bell belle bellhop benefit bent bento beret berg berm berry beryl beta bevy
bezel bib bible bicep bicycle bidet bier bight bigot bijou bikini bile bilge billet billion bin
binge bingo biome biped birch bird birdie biscuit
bishop bison bistro bit bitter blackout bladder blade
blemish blimp blob bloc bloke blonde blood blouse blue blurb boa boar bobbin bobcat bod bodice body
bogey bogie bole bolero boll bollard bolo bonfire bongo bonnet bonus booby bookie booklet boon boor
booth bootie booty bort bosom boson bosun bot bottom bough boulder bounty bourbon bout bowel bower
boy bra bracket bract brad brae bramble bran brandy brass brat bravo brazier bream breast breath
breech brewery briar bride brier brig brigade brink brio brisket brogue broker bronco brooch broom
broth brother brow brownie brunch brunt brute bucket buddy budgie buffalo buggy bulb bull bullet bun
bunion bunker bunny bunt bur bureau burg burger burglar burial burl burlap burr burrito burro bursar
bush bushel business butane butcher butler butte buzzard bye bylaw byline bypass byte byway
cabal cabana cabbage cabbie cabin cabinet cacao cachet cad caddie cadence cadet cadre cafe caftan
cagoule cairn caliber caliper cam camber camel cameo camera campus canal canape canard canary candle
candy canine canister canker cannon canola canon canopy cant canteen canto canton canvas canyon cape
capital capo capon capsule captain captive captor car carafe caramel carat caravan carbon carcass
carer caret cargo carol carrel carrot cart cartel carton cartoon cascade cashew cashier casing
casino cask casket caste castle castor cat catalog cation catkin catnap cattail caveat cavern cavity
cay cedar ceiling celery cell cellist cello censer census cent centaur century cereal chaff chaise
chalet chalice chamber champ chap chapel chapter chard chariot charity charter chasm chateau cheek
cheese cheetah chef cherry cherub chest chick chicken chief chili chimney chimp chin china chit
chive chock choice choir chord chore chorus chow chowder chrome chum chump chunk church churl chute
cider cigar cinder cinema cipher circlet circuit circus cist cistern citadel citizen citron citrus
city civet clan claret clarion classic clause clay cleanup cleat clef cleft cleric cliche client
cliff climate climax clime clinic cloche clod closure cloth clove clover coal cob cobalt cobra
cobweb cockle coco cocoa coconut cocoon cod coda codger coed coffee coffer coffin cog cognac cohort
coif coke col cola cold colic collage colleen college collie colon colonel colony colt column coma
combo comedy comet comic comma command comment
common comp compact company compass compost compound comrade
concept concert conch condition condo condor conduit
cone coney conga conger conifer consort consul context
contour convent convoy cony cookie coot copper copra copse cor coral cordial cordon corgi corm corn
cornea cornet cornice corona coroner coronet corpse corsair corset cosine costar costume cot cote
coterie cottage cotton cougar council country county coup coupe couplet coupon courier cousin cove
coven covey coward cowboy cowl cox coyote crag cranny crater cravat craw crayon creation creator
creature creche credo creed creek creel creole crepe cress cretin crevice crick cricket crime critic
critter croc crock crocus croft crone crony crouton cru cruet crumb crumpet crusade crutch crux
crypt crystal cub cubby cubicle cubit cuckoo cud cudgel culprit cult culture culvert cupcake cupid
cupola cur curate curator curd curfew curia curie curio curlew currant current cursor curtsy cushion
cusp custard custom cutie cutlass cutlet cyclist cyclone cygnet cymbal cynic cypress cyst czar
dace dacha dad daddy dado daemon dagger dah dahlia daily dairy dais daisy dale dame damsel damson
dander dandy danger dark darling dative daughter day daylight deacon dean dear dearth death debt
debtor decade decal deceit decibel decimal decor deep default deficit degree deist deity deli dell
delta deme demise demon den denial denier denim density dentist depot depth deputy derby dervish
descent desk desktop despot dessert destiny detente deuce device devil devotee dew dhow diadem
diagram dialect dialog diamond diaper diary dictionary diesel
difference digit dike dill dime dimmer dinar dinette dinghy
dingle dinner dinosaur dint diode diploma direction dirge
dirk disaster disc disco disease disk distress district dit
ditto ditty diva divan division divisor divot doc docent
docket dodo doe doer doggy dogie dogma doily doing
dollar dollop dolly dolmen dolor dolphin dolt domain domino donee donkey donor donut doodad door
dorm dormer dory dosage dossier dotage dough doula dove dowel dower dowry doyen dozen drab dragon
drake dram drama draught dreg drivel droid droplet drought drove drover druid drunk drupe dryad
dryer dual ducat duchy duct dud dude due duff duffel duffer dugout duke dummy dun dunce dune dung
dungeon duo duplex dusk duty duvet dyad dynamo dyne
eagle eaglet ear earful earl earlobe earring earwig easel eatery eave ebony eclair economy edict
edifice edition editor eel effigy effort eft egg ego egoist egotist egret eider eight eighth eighty
eland elastic elation eld elder electron elegy element elephant eleven elite elixir elk ell ellipse
elm embassy ember emblem embryo emerald emery emetic emigre emir emirate emo emoji emotion emperor
empire empress emu enclave ending endive enema enemy energy engine engineer enigma enmity ensign
entente entity entrance entrant entree entry envoy enzyme eon epee epic episode epistle epithet
epitome epoxy era erasure erg ermine ern erne errand error escapee esker essence estate ester
estuary eta ether ethic ethnic etude etui euro eve evening event evil ewe ewer exam example excess
exec expanse expense experiment expert expo extent
extra extreme eyeball eyebrow eyeful eyelash eyelet eyelid
eyesore eyrie
fable fabric facade facet facial fact faction factory faculty fad faerie failure fair fairy faith
fakir falafel falcon fallacy family famine fanatic fanfare fang fantasy farad farce farrier fascia
fat fate fatigue faucet faun fauna fay feat fed fedora fee feeling feline fellow felon felony felt
female femur fen fender fennel fern ferrule fervor festoon fetish fetus fever fez fiance fiancee
fiasco fiat fiber fibre fibula fiction fid fief fiend fiesta fife fifth fifty fig figment filbert
filing filly fin final finale finch finial fiord fir firearm firefly first firth fissure fist five
fiver fixture fjord flagon flair flan flange flannel flask flat flea fleet flier flight flint floe
flora floret florin florist flotsam flounce flu flue fluid fluke flume flurry flux flyer foe fogey
fogy foible folio folk folly fondue font food footage fop forearm forger forgery formula fort forte
fortune forty forum fossa fosse fossil fount four
fourth fowl foyer fraction frailty franc frank frat fraud
freckle freedom freight frenzy fresco friar fridge friend frieze frigate fright frill fringe frock
frog frolic frond frump fugue fun funeral funk fur furlong furnace furor fury fusion futon future
gable gad gadget gaff gaffe gaffer gaggle gait gaiter gal gala galaxy gale galleon gallery galley
gallon galoot galosh gambit gamete gamin gamma gammon gamut gander gannet gantry gaol gap gar garage
garland garlic garment garnet garret garter gas gasket gateau gateway gator gauze gavel gazebo
gazelle gazette gean gecko geek geezer geisha gelatin gelato gem gender gene general genie genius
genome genre gent gentile gentry geode gerbil germ gerund geyser gherkin ghetto ghoul giant gibbet
gibbon giblet gig gigolo gill gilt gimlet gimmick gin ginger giraffe girder girl girth gist gizmo
gizzard glacier glade glamor gland glen glitch glob globe globule gloom glory glutton glyph gnat
gnome gnu goal goalie goat goatee gob goblet goblin goby god goddess godson goer goggle going gold
gondola goner gong goo good goodie goody goon gopher gorgon gorilla gorse gosling gospel goth
goulash gourd gourmet gout government gown grad grail
grain gram grammar gramme gran granary grand grandee
grandma grandpa granite granny granola granule grape graphic grass grave gravy great grebe gremlin
grenade grid griddle grief griffin grille grimace grist gristle groat grocer grocery grog groin
grommet grotto grouch grouper grove growth gruel grump guava guild guilder guilt guinea guise guitar
gulag gulch gulf gullet gully gumbo gumdrop gunboat guppy gurney guru gusset gutter guy gym gymnast
gyre gyro
haar habit habitat hackle haddock haft hag haiku hair haircut hairdo hairnet hairpin hake halibut
halite hall hallway halo halogen halter hamlet hammock hamster handbag handful handout hangar hank
hanky hare harem harlot harmony harpist harpoon harpy harrier hart hasp haste hat hatchet hatred
hatter haunch haven hay hazard hazel heading headset health hearing hearse heart hearth heath
heathen heather heaven hectare heifer height heir heiress heist helium helix hell hello helmet helot
hemlock hemp hen henna herb heresy heretic hermit hernia heroic heroin heroine heron herring hexagon
heyday hiatus hick hickory hideout high highway hill hillock hilt hind hip hippie hippo history hob
hobbit hobby hobo hod hoedown holiday holly holster holt homage homer homily homonym honcho hoodie
hoodlum hookah hope hora horde horizon hormone hornet horror hosier hospice hospital hostage hostel
hostess hostler hotbed hotdog hotel hour housing hovel hub hubbub hubby hubcap hue human humbug
hummock hundred hunk hurrah husband husky hussar hut hutch hyaena hybrid hydra hydrant hyena hymn
hymnal hyphen
iamb ibex ibis iceberg icebox icecap icicle icing icon id idea ideal idiom idiot idol idyl idyll
igloo iguana ilk ill illness imam imp impala impasse import impulse incisor income indie indigo
industry inertia infant inferno infidel influx ingot initial injury inkling inkwell inlet inmate inn
inning inroad insect inside insider insight insole
instant instep instrument intake integer intent interim
intro invalid inverse ion iota ire iris irony island islander isle islet isomer isotope italic item
ivory ivy
jackal jackass jackdaw jacket jackpot jag jaguar jalopy jamb janitor jargon jasmine jasper java
javelin jay jean jeep jelly jellyfish jenny jerkin jersey jetty jib jiffy jigger jigsaw jitter job
jock jockey joey joist joule journal jowl joy jubilee jug jugular jukebox julep jumbo junco jungle
junior juniper junket junta jurist juror jury justice jute
kabob kaftan kaiser kale kappa karat karma kart kazoo kebab keg kelp kelvin keno kepi kerb kerf
kernel kestrel ketch ketchup ketone kettle keyhole keynote keypad keyword khaki khan kiddie kidney
kiln kilo kilt kimono kind king kingdom kingpin kiosk kip kipper kirk kitchen kite kitten kitty kiwi
klaxon klutz knack knave knee kneecap knob knoll koala koan kola kook kraken krill kudzu
lab lac lackey lacrosse lad laddie lady ladybug lager laggard lagoon lair laird lake lama lamina
lamp lampoon lamprey lancet landing lane language lantern lanyard lapel laptop larch larder lariat
larynx lasagna laser lass lassie lat lateen latex lath lathe latrine latte lattice laundry laurel
lav lava law lawn lawsuit lawyer layout lea leaflet league leat leather lectern ledge ledger lee
leech leek leeway left lefty leg legacy legate legend legging legion legume lei leister leisure
lemming lemon lemur length lens lentil leopard leotard leper lesion lessee lesson lessor lettuce
levee leveret levity lexicon liaison liana liar liberal liberty library licence lichen lid lido
liege lien lifer ligand lilac lily limb limbo limerick limo limpet linden lineage linen lineup lingo
lining linkage linnet lino linseed lint lintel lion lioness lip lipid lira listener litany liter
litmus litre liver livery lizard llama loam lobe lobo lobster local locale locket loco locust lode
logic login logo loin lolly loner loofah lookout lookup loon lorry loss lot lotion lottery lotto
lotus lough lout louver louvre low lowland loyalty lozenge luau lube luge lugger lum lumen lunacy
lunatic lung lupin lupine lush luster lustre lute luxury lye lymph lynx lyre lyric
ma mac macaw mace machete machine mackerel macro macron madam madame maestro mafia mag mage magenta
maggot magic magma magnate magnet magnum magpie maid maiden mailbox main maize majesty malady
malaria male malice mall mallard mallet mallow mam mama mamba mambo mamma mammal mammoth manacle
manatee mandate mane manger mango manhole mania maniac manna manner manor manse mansion manta mantel
mantis mantra manual manure maple maraca marathon mare margin marimba marina marine mariner markup
marl marlin marmot marrow marsh mart marten martin martini martyr mascara mascot maser mason masseur
mast mastiff matador mater material math matinee matrix matron matte maven maverick maw maxim mayfly
mayor maze mead meadow meal meander meanie meaning meat mecca med medal median medic medical medium
medley medusa meerkat meeting melody melon member meme memento memo memoir memory menorah mentor
menu merchant mercy meringue merino merlin merlot mermaid mesa meson messiah metal mete meteor
methane method metier metre metric metro mezzo miasma mic mica micro microbe micron midden middle
midge midget midnight midriff mien might migrant mike mil mildew mile mileage miler milieu militia
millet million mimic mimosa minaret mineral mini minibus minim minimum minion minister mink minnow
minor minster minuet minus minute minx miracle mirage mirth misdeed miser misery misfit mishap
missal missile mission missive misstep mister mistress mite miter mitre mitt mitten mixture moa moat
mobile mobster mocha mockery mod mode modem modern
module mogul mohair molar mole molecule moll mollusk molly
mom moment momma mommy monad money monger mongrel moniker monk monkey mono monocle monolith monsoon
monster montage month mood moor moped moppet moraine moral morale morass moray morel morgue morn
morning moron morrow morsel mortal mortise mosaic moss mot mote motel motet moth motif motive motto
mountain mousse movement movie mud muesli muffin mule
mullet mum mummer mummy muon mural museum music musical
musk musket muskrat muslin mussel must mustang mustard mutant mutiny mutt mutton myna mynah myriad
myrtle mystery mystic myth
naan nabob nacho nacre nadir naiad nan nana nanny nape napkin nappy nard narwhal nasal nation native
natural nature naught nave navel navy nay nebula necktie nectar need negative nene neon neonate
nephew nerd network neuron neutral neutron newbie newel newt nexus nib nicety niche nickel niece
night nightie nil nimbus nine ninety ninja ninny ninth nipple nit niter nitrate nitre nitwit noble
nobody node nodule noel nog noggin nomad nominee nonce nook noon noose norm normal nostril nostrum
notary notebook nothing notion nougat nought noun nova novel novella novelty novice nozzle nuance
nub nude nugget null numeral nun nursery nut nutmeg nylon nymph
oaf oak oarlock oast oat oatcake oater oath oatmeal obelisk obi obit oblong oboe oboist ocarina
occasion ocean ocelot ocher ochre octagon octane octave octet octopus oddball oddity ode odor odour
odyssey offence offense office officer ogee ogre ogress ohm okapi okra oldie oleo olio olive omega
omelet omen omnibus one onion onset onus onyx opal opening opera operator opiate opinion opium
opossum opposite optic option opus oracle oral orange
oration orator oratory orb orc orca orchard orchid
ordeal ordinal ore oregano organ organza oriel orifice origin oriole ornament orrery ort oryx osier
osprey ostler ostrich other otter ottoman ounce outage outcast outcome outcrop outcry outfit outing
outlaw outlay outlet outlier outlook outpost output outrage outset outside oval ovary ovation oven
over overall ovoid ovule owl owlet oxbow oxcart oxide oxtail oxygen oyster ozone
pa package packet pact paddock paddy padlock padre paean paella pagan pageant pagoda pail painting
pajama palace paladin palate palette paling pallet pallor palsy pampa panacea panama pancake panda
pane pang panic pannier pansy panther pantry panty pap papa papacy papaya paprika par parable
paradox paragon paragraph parapet parasite parasol pard
pariah paring parish parity parka parlor parlour
parsec parsley parsnip parson particular partita passage
passion passive password past pasta pastel pastime
pastor pastry pasty pate patella path patience patient patina patio patriot patron patsy patty
paunch pauper payday payee payload payment payoff payout payroll pea peace peach peacock peahen pean
peanut pear pearl peasant peat pebble pec pecan pectin pedant pedlar peerage peewee peke pekoe
pelican pellet pelvis penalty penance pendant penguin pennant pennon penny pension pentad peon peony
percent perfume pergola peridot period perjury person persona peseta peso pest pestle pesto petal
petard petiole petrel petrol petunia pew pewee pewit pewter phaeton phantom phial phobia phoenix
phoneme phony photo photon pi pianist piano piazza pic pica picador piccolo pickax pickaxe pickup
picnic pidgin pie pier pierrot piety pigeon piggy piglet pigment pigpen pigsty pigtail pika pike
piker pilaf pileup pilgrim piling pill pillar pillion pillow pimento pimple pinata pinball pincer
pinhead pinhole pinion pink pinkie pinky pinnace pinot pint pinto pinup pion pioneer pipette pipit
pippin piracy piranha pistil pistol piston pita pitfall pith piton pixel pixie pizza placard placebo
placket plaice plaid plain plaint planet plankton plasma plastic plat plateau platen platform
platoon platter plaudit playpen plaza plea pleasure pleb plenum plie plier plight plinth plosive
plover ploy plum plumage plural plus plywood pock pod podium poem poesy poet poetess pogo polder
polecat policy polio polity polka pollen polo poly polygon polymer polyp pom pomade pome pomelo
pommel pomp pompom pompon poncho pond pone pontiff pontoon pony pooch poodle popcorn pope poplar
poplin poppa poppy popup porch porgy pork porker portal portent portico poseur position posse possum
postage posture posy potash potion pottage potter pottery potty pouch pouf poult pox prairie praline
pram prank prat prawn precept prefab prefect prelate prelim prelude premier premise premium prep
presage preset president pressure pretext pretzel preview
priest prig primary primate prince princess prion
prior priory prism prison prisoner privacy private privet privy pro problem proctor prodigy product
prof prole prom promo prong pronoun property prophet prose protege protein proton proverb proviso
provost prow proxy prude psalm psalter psyche psychic pub puck pudding pueblo puffin pug pullet
pulley pulpit pulsar puma pumice pumpkin pundit punk punnet punster pup pupa pupil puppet puppy
puree purist puritan purple purpose purser pursuit puss putty pygmy pyjama pylon pyramid pyre pyrite
python
rabbi rabbit rabble raccoon raceme racket racoon rad radar radial radian radical radish radium
radius radon raffia rag raga ragout ragtime ragweed railing railway raiment rainbow raisin raja
rajah rale rampage rampart ramrod ranch rancher rancor rand rani ranking rapid rapier rapport raptor
rapture rarity rascal rasher raster ratchet ratel rater rating ratio rattan ratter raven ravine
ravioli ray rayon razor reaction reactor reading reagent real realist reality realm realtor realty
rebar rebirth rebus receipt recipe recital recluse recto rector rectory red redhead redoubt redwood
reed reefer reeve ref referee reflex refuge refugee regatta regency regent reggae regime regimen
regiment region regular rehab relation relic relict relief rem remnant remora remorse removal rennet
rental rep repast replica reprise reptile resale resident resin respite ret retina retinue retiree
retread retrial retro reunion revenue reverie revival revue rhea rheum rhino rhizome rhombus rhubarb
rhythm ria rial riband ribbon rice ricer ricotta rift rigor rigour rill rime rind ringlet rink riot
riposte riptide risotto rissole rite ritual rivalry river riviera rivulet roach road roadie roadway
roan robbery robin robot roc rockery rod rodent rodeo roe roebuck rogue role rondo roo rood rooftop
rookery rookie rootlet rosary rose rosebud rosette rosin roster rostrum rota rotary rotation rote roti
rotor rotter rotunda rouble routine rowan rowboat rowel royal royalty rubber rubble rube ruble
rubric ruby
ruckus rudder ruff ruffian rug rugby ruling rum rumba rummy rumour rump rumpus runaway rundown rune
rung runnel runoff runt runway rupee ruse rusk russet rustic rye
saber sable sabot sabre sac sachem sachet sadist safari safe safety saffron saga sage sago saguaro
sahib sailor saint sake salad salami salary sale salient saline saliva salmon salon saloon salsa
saltine saltire salver salvo samba samosa samovar sampan sanctum sandal sandbar sandbox sandlot
sandpit sandwich sapling sapper sarcasm sard sardine saree sarge sari sarong sash satay satchel
sateen satin satire satrap satyr saucer sauna sausage saute savanna savant saving savior saviour
sawmill sawyer sax saying scad scalar scallop scalpel scamp scandal scarab scarlet scarp scat scene
scenery scepter sceptic sceptre schema scherzo schism scholar science scion scissor sconce scone
scree screed scrim scrip scrod scrum scruple scuba scum scupper scut sea seabed seabird seafood
seagull sealant seance seaport seashell seashore seaside seaway seaweed sec secant secret sect
sector sedan sedge sediment seer segment seine selfie semi seminar senate senator senior senna senor
senora senorita sensor sentinel sentry sepal sepia septet serac seraph serenade serf serge serial
serif serin sermon serpent serum serval servant serving servo sesame session setback sett settee
setting setup seven seventh seventy sex sextant sextet sexton shack shad shah shale shallot shallow
shaman shamble shampoo shandy shank shanty shard shark shaw shawl sheath sheen sheet sheik shekel
sherbet sherd sheriff sherpa sherry shill shindig shingle shire shirt shiv shoal shoat shogun shorty
shot shotgun shoulder shrew shrike shrimp shrine shrub shutter sib sibling sibyl sickle sidearm
sidebar sidecar siding sienna sierra siesta sigil sigma signet silage sild silica silicon silk sill
silo sim simian simile sine sinew singlet sinner sinter sinus sir siren sirloin sisal sissy sister
sitar sitcom sitting six sixteen sixth sixty skein skeleton skeptic skiff skill skillet skink skit
skittle skua skull skunk sky skylark skyline slab slag slalom slang slat slaw sleeve sleigh sleight
sliver slob slobber sloe slogan sloop sloth sloven sludge slurry slush smidgen smith smithy smock
smog smut snafu snail snippet snob snood snook snooker snoot snorkel snot snout snowcap soccer
social society socket soda sodium sofa soffit softie softy soiree sol solid solo soloist solute
solution solvent soma son sonar sonata song sonnet sonny soot sophist soprano sorbet sorcery sore
sorghum sorrel sortie sot souffle souk soul soup soy soya soybean spa spangle spaniel sparrow spasm
spat spate spatula spec special specter spectre speech spelt sphere sphinx spider spiel spigot
spinach spindle spine spinet spinney spire spleen spline splotch spoke spoor spore spouse sprat
spree sprig sprite sprocket spud spume stadium stag stair stamen stamina stance standby stanza
starfish starlet starling startup stat statement static
statin stator statue stature status statute stead
steak steed steeple stein stele stench steno stent steppe stepson stereo stern sternum steroid
steward stigma stile stilt stipend stirrup stoa stoat stogie stoic stole stoma stooge stool stope
storage storey stork story stoup stout stove strait stranger straw streamlet street strength strife
strobe strudel stubble stucco student studio stupa stupor sty stye stylist stylus sub subject
subplot subset substance suburb subway success suede
suet suffix suitcase suite suitor sulfate sulfide sulfur
sultan sultana sumac summary summer summit sumo sump sunbeam sunburn sundae sundial sundown sunhat
sunlamp sunray sunrise sunroof sunset sunshine sunspot suntan super supper surety surfeit surgeon
surgery surname surplus surtax sushi sutra swag swain swale swami sward swatch swath sweater swede
sweet sweetie swift sword syllable sylph symbol
symptom synapse synod synonym syntax synth syringe syrup
system
tabard tabby tableau tablet tabloid taboo tabor taco tact tactic tad tadpole tael taffeta taffy
taiga takeoff takeout tala talc tale talent taler tallow talon talus tam tamale tamarin tanager
tandem tang tangent tankard tanker tannery tannin tansy tantrum tapa tapenade tapioca tapir tappet
taproom taproot tare tariff tarmac tarn taro tarot tarp tarpon tarsier tart tartan tartar taser
tassel tater tau taupe tavern taxicab tea teabag teacake teacup teak teal teapot tearoom teasel
teaspoon teat teatime teddy tedium teen teenager
teepee teff telecom telex telly tempera temperature tempest
temple tempo ten tenancy tenant tendon tendril tenet tenner tenon tenor tenpin tension tensor
tentacle tenth tenure tepee terminal termite tern terrace terrain terrier terrine terror terry tesla
tetra tetrad textile texture thane theater theatre theft theism theist theorem theory therapy therm
thermal thermos theta thicket thigh thimble thing third thirty thistle thole thong thorax thorn
thought thousand thrall threat three thrift throat throe throne thrush thug thyme thyroid tiara
tibia tic tidbit tiding tiff tiger tigress tiki tilde timber timbre timbrel timeout timing tinder
tine tinfoil tinsel tipi tipster tirade tiro tissue tit titan titbit toad tobacco tocsin tod toddy
toehold toenail toff toffee tofu toga toile toilet token tole tom tomb tomboy tomcat tome ton tong
tonic tonnage tonne tonsil tonsure toolbar toolbox toolkit toon topaz topcoat toper topiary topic
topping topsail topsoil tor torero toro torr torrent torso tort torte tortilla tortoise torture
totem toucan toupee tourist tourney towhee town towpath toxin tract tractor trad tradition traffic
tragedy trait traitor tram trammel tramway trance transom trapeze trauma travail tray treacle
treadle treason treaty treen treetop trefoil trellis tremolo tremor tress trestle trey triad triage
triangle tribe tribune tribute trice trident trike trilby trilogy trimaran trine trinity trinket
trio triode tripe triplet tripod tripper trireme triton triumph trivet troika trolley trope trophy
tropic troth trough troupe trouper trouser trout trove trowel truancy truant truce truffle truism
trunk trustee truth tryout tryst tsar tsetse tsunami tub tuba tuber tugboat tuition tule tulip tulle
tum tummy tumor tumour tumult tun tuna tundra tunic tuning tuple turban turbine turbo turbot tureen
turkey turmoil turnip turnkey turnout turret turtle tush tusk tusker tussock tutee tutu tux tuxedo
twain tweed tween tweezer twelfth twelve twenty twerp twill twit two twosome tycoon tyke typeface
typhoon typist typo tyranny tyrant tyre tyro tzar
udder uke ukulele ulcer ulna ultra umbel umber umbra umbrella umlaut ump uncle unction undertow
unicorn uniform union unison unit unity universe unknown upbeat upgrade upkeep upland upper uproar
upshot upside upstart upsurge upswing uptake uptick uptown upturn uranium urchin urea ureter urgency
urinal urine urn usage usurer usury utensil utility utopia uvula
vac vacancy vacation vaccine vagary vagrant vale valence valet valise valley valor valour valve
vampire van vandal vane vanilla vanity vantage vapor vapour variant variety varlet varmint varsity
vase vassal vat veal vector veep vegan veggie vehicle veld veldt vellum velour velvet vendor venison
venom venue veranda verb verbena verdict verity vermin vernier verse version verso vertex verve
vesper vessel vestige vestry vetch veteran viaduct vial viand vibe vibrato vicar vice viceroy victim
victor victory vicuna vid video vigil vigor vigour viking villa village villain vim vine vinegar
vino vintage vintner vinyl viol viola violet violin violist viper virago vireo virgin virtue virus
visa visage vise vision visitor visor vista visual vital vitamin vixen vizier vizor vocal vodka
vogue voile vole volt voltage volume volute voodoo vortex votary voucher vowel voyeur vulture
wadi wafer wagon waif wain waist wale walkout walkway wallaby wallet walnut walrus wand wannabe
wapiti warden warder ware warhead warlock warlord warning warpath warren warrior warship wart
warthog washout washtub wasp wastrel watt wattage wattle wavelet waxwing way wayside weal wealth
weapon weasel website wedding week weekday weekend weenie weevil weft weir weirdo welfare wen wench
western wetland wetsuit wharf wheat wheelie whelk whey whig whim whimsy whippet whisker whiskey
whisky whist whit white whiting whole whopper whorl wicker wicket widget widower width wiener wight
wigwam wiki wild wildcat wile willow wimp wimple windbag window wine winery winkle wino wiretap
wisdom wisp wit witch withe wiz wizard woad woe wok wold womb wombat wonk wont wood woodcut woodland
woofer wool woolen wording workday workout world wort worth wrack wraith wrasse wrath wreath wren
wretch wright wrist writ writing wyvern
xenon xylem
yahoo yam yap yard yardarm yawl yea year yeast yen yes yeti yew yob yoga yoghurt yogi yogurt yokel
yolk youth yucca yule yuppie yurt
zeal zealot zebra zebu zed zee zenith zephyr zeta zinc zinnia zircon zit zither zodiac zombie zoo
zygote
