abandon abase abate abet+ abhor+ abide abort abound absorb abuse* accept access accord accuse ace
ache achieve act adapt* add* addle address adhere adjust admire* admit+ adopt adore* adorn advance
advise* affect affirm affix afford age agitate agree aid ail aim air alarm alert alias alight align
allay allege allot+ allow alloy allude allure ally alter amass amaze amble* ambush amend amount
amuse anchor anger angle* animate annex annoy annul+ anoint answer appeal appear append apply
appoint approve arch archive argue arm armor arouse arrange array arrest arrive ascend ask aspire
assail assent assert assess assign assist assume assure atone attach attack attain attempt attend
attest attire attract attune audit author avail avenge* aver+ avert avoid avow await awaken award
awe axe
baa babble baby back* badge badger baffle bag bail bait bake* balance bale* balk ball ban band
bandage bandy bang* banish bank* banter bar barb bare bargain barge bark* barrel barter base bash
bask baste bat batch bate bathe* batten batter battle bawl bay beach bead beam bean beard beckon bed
beef beep* beg behave belay belch belie believe bellow belly belong belt bemoan bemuse bench berate
berth best bestow betray better bevel bias bicker bide bike* bilk bill billow birth blab black blame
blanch blank blanket blare blast* blat blaze* bleach bleat bleep blend* bless blight blind blink*
blip blister blitz bloat block* blog* bloom blossom blot* blotch bluff blunder blunt blur blurt
blush board* boast* boat* bob bode bog boggle boil* bolster bolt bomb* bond bone bonk boo book boom*
boost* boot booze bop border bore* borrow boss botch bother bottle bounce* bound bow bowl* box*
brace brag braid brain braise brake branch brand brave brawl* bray breach bread breathe breeze brew*
bribe brick bridge bridle brief brighten brim brine bristle broach broil* bronze brood brook brown
browse* bruise* brush bubble buck buckle bud budge budget buff* buffet bug bugle* bulge bulk bully
bum bumble bump* bunch bundle bung bungle bunk bunt buoy burden burgle burn* burp burrow bury bus
bust* bustle busy butt butter button buzz*
cab cable cache cackle caddy cadge cage cajole cake call* calm calve camp* can cancel cane canoe
canter cap caper capture card care career caress carol carp carpet carry* cart* carve* case cash
cater* caulk cause cave cavort caw cease cede cellar cement censor center centre chafe chain chair
chalk chance change* channel chant char charge* charm* chart chase* chat chatter cheat* check* cheep
cheer chew chide chill chime chip* chirp chisel choke* chomp chop* chuck chuckle chug churn cinch
circle cite clack claim clam clamber clamor clamp clang clank clap* clash clasp class clatter claw
clean* cleanse clear cleave* clench clerk click* climb* clinch clink clip* cloak clock clog clomp
clone clop close closet clot clothe cloud clout clown cloy club cluck clue clump clunk cluster
clutch clutter coach coast* coat coax cobble* cock coddle code* coerce cohere coil coin collar
collate collect collide color colour comb combat combine comfort commit+ compare compel+ compete
compile complain complete comply compose compost compute* con conceal concede concern concur+
condone conduct confer+ confess confide confine confirm confuse conjure conk connect consent
consider consist console consult consume contact contain contend content contest continue contrast
control+ convene convert convey convict coo cook* cool* coop cop cope copy* cord core* cork corner
corral+ correct corrode corrupt couch cough count* counter couple course court cover covet cow cower
crab crack* crackle cradle craft cram cramp crane crank crash crate crave crawl* craze creak cream*
crease create credit crest crew crib crimp cringe crinkle crisp croak crook croon* crop cross crouch
crow crowd crown cruise* crumble crumple crunch crush* crust cry* cube cuddle cue cuff cull cup curb
curdle cure curl* curry curse curtain curve cuss cycle
dab dabble dally dam damage damn damp* dampen dance* dangle dapple dare darken darn dart dash date
daub daunt dawdle dawn daze dazzle deaden deafen debar+ debase debate* debit debug+ debunk debut
decant decay deceive decide deck declare decline decode* decoy decrease decree decry deduce deduct
deed deem deepen deface defame defeat defect defend* defer+ defile define deflate deflect deform
defray defuse defy degrade deice* deify deign delay delete delight deliver delude deluge delve
demand demean demo demote demur+ denote dent deny depart depend depict deplete deplore deploy deport
depose deposit deprive derail deride derive descend describe desert* deserve design* desire desist
despair despise destroy detach detail detain detect
deter+ determine detest detour devalue develop deviate
devise devote devour dial* dice dictate die diet* differ diffuse digest dilate dilute dim dimple din
dine* ding dint dip* direct dirty disable disarm discard discern discover discuss dish dislike
dismay dismiss disown dispel+ display dispose dispute disrupt diss distance distil+ distill disturb
ditch dither dive* diverge divert divest divide* divine divorce dock* doctor dodge* doff dog dole
doll dome dominate don donate doodle doom dope dose dot dote double doubt douse down* dowse* doze*
draft drag drain* drape* drawl dread dream* dredge* drench dress* dribble drift* drill* drip drizzle
drone drool droop drop* drown drowse drudge drug drum* dry* dub duck duel duet dull dump* dun dunk
dupe dust* dwarf dwindle dye*
earn* earth ease ebb echo eclipse eddy edge* edit educate efface effect egg eject eke elapse elate
elbow elect elevate elicit elide elope elude email embalm embark embed+ embody emboss embrace emerge
emit+ emote employ empty emulate enable enact enamel encase enchant enclose encode* encore end
endear endorse endow endure enfold enforce engage engrave engulf enjoin enjoy enlarge enlist enrage
enrich enrol+ enroll enslave ensnare ensue ensure entail entangle enter enthuse entice entitle
entomb entrap+ entreat entrust entwine envy erase* erect erode err erupt escape escort espy essay
esteem estimate etch* evade even evict evince evoke evolve exact exalt examine exceed excel+ except
excise excite exclaim exclude excuse execute exempt exercise exert exhale exhibit exhort exhume
exile exist exit expand expect expel+ expend
experience expire explain explode exploit explore export expose
express extend extol+ extort extract exude exult eye
face factor fade faff fail faint fake* falter fan fancy fare farm* fart fashion fast fasten father
fathom fatten fault favor favour fawn fax faze fear feast feather feature feign feint fell fence*
fend ferment ferret ferry fester fetch fete fetter feud fib* fiddle* fidget field* figure filch
file* filet fill* fillet film filter finance fine finger finish fink fire firm fish* fit* fix* fizz
fizzle flag flail flake flame flank flap* flare flash flatten flatter flaunt flavor flaw flay fleck
fleece flex flick flicker flinch flip* flirt flit float* flock flog flood floor flop floss flour
flout flow flower flub fluff flunk flush fluster flute flutter foal foam fob focus fog foil foist
fold* follow fool foot* forage foray force ford forest forfeit forge* fork form format+ foster foul
found* fox frame* fray freak free freshen fret frighten frisk fritter frizz front frost froth frown
fruit fry* fudge fuel fulfil+ fumble fume fund funnel furl furnish furrow fuse fuss
gab gad gag gain* gall gallop gam gamble* gambol game* gang gape garb garble garden* gargle garner
garnish gash gasp gate gather gauge gawk gawp gaze* gear gel generate gesture ghost gibe gift giggle
gild gird girdle glance glare glass glaze gleam glean* glide* glimmer glint glisten glitter gloat
gloss glove glow glower glue glut gnash gnaw goad gobble golf* goof gore gorge gossip gouge govern
grab* grace grade* graft grant graph grapple grasp grate* gravel gray graze* grease green greet*
grey grieve grill grime grin grip gripe grit groan groom groove grope gross ground group grouse
grout grovel growl grub grudge grumble grunt guard guess guest guide gull gulp gum gun* gurgle gush*
gust gut guzzle gyrate
hack* haggle hail halt halve ham hammer hamper hand handle* hanker happen harbor harden hare hark
harm harness harp harrow harry harvest hash hassle hasten hatch hate* haul* haunt hawk* haze head*
heal* heap heat* heave heckle hedge heed heel heft helm help* hem herald herd* hesitate hew* hex
hiccup hike* hinder hinge hint hire* hiss hitch hive hoard* hoax hobble hock hoe hog hoist hole
holler hollow home hone honey honk* honor honour hood hoof hook hoop hoot* hop* hope horn horrify
horse hose host hound house hover howl* huddle huff hug* hulk hull hum* humble humor hump hunch
hunger hunt* hurdle* hurl* hurry hurtle hush husk hustle* hydrate hype
ice idle* ignite ignore image imagine imbibe imbue imitate immerse impact impair impale impart
impede impel+ impinge implore imply import impose impress imprint improve impute incense inch incise
incite incline include increase incur+ indent index
indicate indict induce induct indulge infect infer+
infest inflame inflate inflict inform infuse ingest inhabit inhale* inhere inherit inhibit inject
injure ink insert insist inspect inspire install instil+ insulate insult insure* intend inter+
interest intern intone intrude intuit inure invade* invent invert invest invite invoice invoke
involve irk iron irritate isolate issue itch iterate
jab jabber jack jade jail* jam jangle jar jaunt jaw jazz jeer jell jerk jest* jet jewel jibe jig
jiggle jilt jingle jinx jive jog* join* joint joke* jolt josh jostle jot* journey joust judge
juggle* juice* jumble jump* junk justify jut
kayak keel keen ken kennel kern key kick* kid kidnap+ kill* kindle kink kip kiss* kit kite knead
knell knife knight knit* knock* knot knuckle
label labor labour lace lack ladder ladle lag lam lamb lame lament laminate lance* land* lap lapse
lard lark lash lasso last latch lather laud laugh launch launder lave lavish layer laze leach leaf
leak lean leap* learn* lease leash leaven lecture leer legalize lessen letter level lever levy libel
license lick lie lift* light* lighten like liken lilt limber lime limit limn limp line* linger link*
lisp list listen* litter live liven load* loaf* loan* loathe lob lobby locate lock* lodge* loft log*
loiter loll long look* loom loop loose loosen loot* lop lope lord lounge* louse love* lower luck
luff lug lull lumber lump lunch lunge lurch lure lurk* lust
madden magnify mail* maim major malign malt man manage* mangle mantle map* mar marble march*
marinate mark* market marl maroon marry marshal marvel mash* mask mass massage master mat match mate
matter mature maul max measure meddle mediate meditate meld mellow melt menace mend* mention meow
merge* merit mesh mess message mete meter mew mewl miff migrate milk mill* mime mince* mind* mine*
mingle mint mire mirror miss mist misuse mix* moan* mob mock* model modify moil moisten mold molder
molt monitor moo mooch moon moor moot mop mope morph mortar mosey mother motion motor mottle mould
moult mound mount mourn* mouse* mouth move* mow* muck muddle muddy muff muffle* mug* mulch mull
mumble munch murder murmur muscle muse mush muss muster mutate mute mutter muzzle
nab nag nail name nap nark narrate narrow natter near neaten neck need needle negate neglect neigh
nerve nest nestle net nettle neuter nibble nick niggle nip* nix nod noise nominate noodle nose nosh
notch note notice notify nourish nudge nuke numb number nurse nurture nuzzle
oar obey object oblige obscure observe obsess obtain occupy occur+ offend offer ogle oil* oink okay
omit+ ooze open* operate opine oppose oppress opt orate orbit ordain order orient orphan oust* out
outlast outline outlive outwit+ owe own*
pace* pack* pad paddle* page* pain paint* pair pal pale pall palm pamper pan pander panel pant pap
paper parade parcel parch pardon pare* parent park parley parody parole parrot parry parse* part
partner party pass* paste pasture pat patch patent patrol+ patter pattern pause pave* paw pawn peak
peal peck pedal peddle* pee peek peel* peep* peer peeve peg pelt pen pencil people pep pepper perch
perfect perform peril perish perk perm permit+ persist pertain peruse pervade pester pet peter phase
phone phrase pick* picket pickle picture piece pierce pig pile pilfer pillage pilot pin pinch pine
ping pip pipe* pirate pit pitch* pith pity pivot placate place plague plait plan* plane* plank
plant* plash plaster plate play* plead please pleat pledge plod* plonk plop plot* plough plow pluck
plug plumb* plume plummet plump plunder plunge* plunk ply poach* pocket point* poise poison poke*
pole police polish poll pollute ponder pong poo pool poop pop* pore port* portion portray pose*
posit possess post* pot pounce pound pour pout powder power practice praise prance prang prate
prattle pray* preach* precede predate predict preen preface prefer+ prefix prepare present preside
press presume pretend prevail prevent prey price prick prickle pride prime* primp print* prise prize
probe proceed process procure prod produce profess profile profit program+ project prolong promise
promote prompt proof prop propel+ propose prosper protect protest prove provide provoke prowl*
prune* pry publish pucker puddle puff* puke pull pulp pulsate pulse pummel pump pun punch punish
punt* purchase purge purify purl purr purse pursue* push* putt* puzzle*
race* rack radiate radio raffle raft* rage raid* rail rain raise* rake rally ram ramble* ramp range*
rank rankle ransack ransom rant* rap* rasp rat rate ratify ration rattle* ravage rave* ravel raze
razz reach react realise realize ream* reap* rear rearm reason reassure rebate rebel+ reboot rebound
rebuff rebuke rebut+ recall recant recap+ recede receive recess recite reckon reclaim recline recode
recoil record* recount recoup recover recruit rectify recur+ recycle redden redeem redial reduce
reef reek reel reenter refer+ refill refine refit+ reflect reform refract refrain refresh refuel
refund refuse refute regain regale regard register regret+ rehash reheat reheel rehire reign rein
reject rejoice rejoin relapse relate relax relay release relent relieve reline relish relive reload
relocate rely remain remand remark remedy remember remind remit+ remix remodel remove* rename render
renege renew rent* reopen reorder repair repave repeal repeat repel+ repent repine replace replant
replay reply report* repose repost repot+ represent
repress reprint repute rerate reroute rescue* reseal
research reseat reseed resemble resent reserve reside resign resist resize resole resolve resonate
resort resound respect respond rest restart restate restore result resume retail* retain* retest
retie retile retime retire retool retort retouch retrace retract retrain retreat retrieve retry
retune return retype reunite reuse rev revamp reveal revel revenge revere reverse revert review
revile revise revisit revive revoke revolt revolve reward rewire reword rework rhyme rib rick riddle
ridge riff rifle rig* right rile rim ring* rinse riot* rip* ripen ripple risk rival rivet roam* roar
roast* rob* robe rock* rocket roil roll* romance romp* roof* rook room roost* root rope rot rotate
rouge rough round rouse roust rout route* rove* row* rub ruck rue ruffle ruin rule* rumble rummage
rumor rumple rupture rush rust rustle* rut
sack sadden saddle sag sail sally salt salute salvage salve sample* sand* sap sass sate satiate
satisfy sauce saunter savage save* savor savour saw scab scald scale scalp scam* scamper scan* scar
scare scarf scarp scatter scent schedule scheme* school scoff scold scoop scoot* scope scorch score*
scorn scour scourge scout scowl scrag scram scramble scrap scrape* scratch scrawl scream screech
screen screw scribble scribe scrimp script scroll scrub scud scuff scuffle scull sculpt scurry
scuttle scythe seal* seam sear search season seat secede seclude second secrete section secure
sedate seduce seed* seem seep seesaw seethe segue seize select sense sentence separate serve*
service settle* sever sew* shackle shade shadow shaft sham shame shape* share* sharpen shatter
shave* shear* sheathe sheer shell shelter shelve shepherd shield shift* shim shimmer shimmy shin
shine* ship* shipwreck shirk* shiver shock* shoo shop* shore short shorten shoulder shout shove
shovel show shower shred* shriek shrill shrivel shroud shrug shuck shudder shuffle shun shunt shush
shuttle shy sicken side sidle siege sieve sift* sigh sight sign* signal signify silence silt silver
simmer simper sin* singe single sip siphon sire site situate size sizzle skate* sketch skew skewer
ski* skid skim* skimp skin skip* skirt skive skulk slack* slag slake slam slander slant slap slash
slate slave* sled sledge sleet sleuth slew slice* slick* slight slim slime slink slip* slither slog
slop slope slosh slot slouch slough slow slue slug* sluice slum slumber slump slur slurp smack smart
smash* smear smell smelt* smile smirk smoke* smolder smooth smother smudge smuggle snack snag snake
snap* snare snarf snarl snatch sneak* sneer sneeze snicker sniff* snip snipe* snitch snivel snoop
snooze snore* snort snow snub snuff snuggle soak soap soar sob sober sock sod soften soil solace
solder soldier sole solve* soothe sop sorrow sort* sough sound sour source souse sow* space* spade
spam* span* spank spar spare spark sparkle spatter spawn spay spear specify speck speckle spell*
spew spice spiff spike spill spiral spirit spite splash splat splay splice splint splinter splurge
spoil* sponge sponsor spoof spook spool spoon sport spot* spout sprain sprawl spray* sprinkle
sprint* sprout spruce spur spurn spurt sputter spy stab stable stack staff stage stagger stain stake
stale stalk* stall stammer stamp staple* star starch stare start* startle starve stash state station
stave stay steady steam* steel steep steer stem stencil step stew stiffen stifle still stint stipple
stir* stitch stock stoke* stomp stone stoop stop* store storm stow straddle strafe strain* straiten
strand strangle strap stray streak stream* stress stretch strew strip stripe strive stroke stroll*
strop struggle strum strut stub stud study stuff stumble stump stun* stunt stutter style stymie
subdue submit+ subside subsist succeed suck* suckle sue suffer suffice sugar suggest suit sulk sully
sum summon sun sunder sup supply support suppose surf* surface surge surmise surpass surprise
surround survey survive suspect suspend suss sustain suture swab swaddle swagger swallow swamp swan
swap swarm swash swat* swathe sway sweat sweeten swell swelter swerve swig swill swindle swipe swirl
swish switch swivel swoon swoop swot sync
tab table tack tackle tag tail tailor taint talk* tally tame* tamp tamper tan* tangle tango tank tap
tape taper tar target tarnish tarry tase task taste* tat tatter tattle tattoo taunt tauten tax taxi
team tease* tee teem teeter teethe temp temper tempt tenant tend tender tense tent term terrify
test* testify tether text thank thatch thaw theme thicken thieve thin thirst thrash thread threaten
thresh thrill* thrive throb throng thrum thud thumb thump thunder thwack thwart tick* ticket tickle
tide tidy tie tier tighten tile* till* tilt time* tin tine tinge tingle tinker tinkle tinsel tint
tip* tipple tiptoe tire tithe title titter toady toast* toddle* toe toenail tog toggle toil*
tolerate toll tone* tongue tool toot tootle top* tope topple torch torment toss tot total tote
totter touch toughen tour tousle tout tow towel tower toy trace* track* trade* trail* train* traipse
tramp trample transfer+ transit translate trap* trash travel trawl* treasure treat treble tree trek
trellis tremble trench trend trial trick trickle trifle trig trigger trill trim* trip triple troll
tromp troop* trot* troth trouble trounce truck* trudge trump trumpet trundle truss trust try* tube
tuck tuft tug tumble* tune* tunnel turf turn* tussle tut tutor twang tweak tweet tweeze twiddle twig
twin twine twinge twinkle twirl twist* twit twitch twitter type
umpire unbar+ unbolt uncap+ unclog+ uncoil uncork
uncover uncurl underline undress unearth unfold unfurl
unhand unhinge unhook unify unite unlace unlatch unleash unload unlock unmask unnerve unpack unpin+
unplug+ unravel unreel unroll unseal unseat untie unveil unwrap+ unzip+ up update upend upgrade
uplift upload uproot urge use* usher usurp utilize utter
vacate vacuum value vamp vanish vape varnish vary vault vaunt veer veil vein vend veneer vent
venture verge verify vest vet vex vibrate vie view* vilify violate visit voice void volley vomit
vote* vouch vow voyage*
wad waddle wade* waffle waft wag wage wager waggle wail* wait* waive* wake waken wale walk* wall
wallop wallow waltz wander* wane wangle want war warble* ward warm* warn warp warrant wash* waste*
watch* water wave waver wax weaken wean weary weather weave* web wed wedge weed* weigh weight
welcome weld* well welt welter wend wet whack whale* wham wheedle wheel wheeze whelp whet whiff
while whimper whine* whinny whip whir whirl whirr whisk whisper whistle whiten whittle whizz whoop
whoosh wick widen widow wield wig wiggle will wilt wince winch wing* wink winnow winter wipe* wire
wise wish wither witness wive wobble wolf wonder woo* woof word work* worm worry* worsen worship+
wound wow wrangle wrap* wreak wreathe wreck* wrench wrest wrestle wriggle wrinkle writhe wrong
yacht yak yammer yank yap yarn yaw yawn yearn yell yellow yelp yield yip yodel yoke yowl
zap* zero zest zigzag+ zing zip* zone zoom
