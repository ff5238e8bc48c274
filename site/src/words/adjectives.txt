able* airy* ample* angry* antsy apt* arty ashy baggy bald* balmy bare* base batty beady beefy big
bitty black bland* blank* bleak* blind* blithe* blond bloody blue blunt* blurry boggy bold* bonny
bony bossy boxy brainy brash* brassy brave* brawny breezy brief* bright* briny brisk* broad* brown
bubbly buggy bulky bumpy burly bushy busy* cagy calm* canny catty chalky chatty cheap* cheeky cheery
cheesy chewy chilly choppy chubby chunky clammy classy clean* clear* clever* close* cloudy clumsy
coarse* cocky cold* comfy cool* corny costly cosy* coy* cozy* crabby crafty cranky crass crazy*
creaky creamy creepy crisp* cross* crude* cruel* crusty curly curt* curvy cushy cute* daffy daft
dainty damp dandy dank dark* dead* deadly deaf dear* deep* deft* dense* dewy dim* dingy dinky dire*
dirty dizzy dodgy dopy dorky dotty dour* dowdy downy drab drafty dreamy dreary dressy droll droopy
drowsy drunk dry dull dumb* dumpy dusky dusty early earthy easy* edgy eerie empty faint* fair*
false* fancy fast fat fatty faulty feeble* feisty few fierce* fiery filmy filthy fine* firm* fishy
fit* fizzy flabby flaky flashy flat* fleet fleshy flimsy floppy fluffy foamy foggy fond* foul* foxy
frail frank* free* fresh* frilly frisky frosty frothy fruity full funky funny furry fussy fuzzy gamy
gassy gaudy gaunt gawky gay geeky gentle* giddy glad* glassy glib* gloomy glossy glum* godly goofy
goopy gory grainy grand* grassy grave* gray greasy great* greedy green grey grim* grimy grisly
gritty groggy groovy gross* grubby gruff* grumpy guilty gummy gusty gutsy hairy hale hammy handy*
happy* hard* hardy harsh* hasty* hazy* heady healthy hearty heavy* hefty high* hilly hip hoarse*
hoary holy homely horny hot* huffy huge* humble* hungry husky icky icy* idle* iffy inky itchy jazzy
jerky jolly juicy jumpy keen* kind* kinky knotty kooky lacy lame* lanky large* late* lax* lazy*
leafy leaky lean leery leggy lewd light* likely limp* lithe lively loamy lofty lonely long loony
loopy loose* lordly loud* lousy lovely low* lowly lucky* lumpy lush* lusty mad* malty mangy manly
marshy mealy mean* meaty meek* mellow mere* merry* messy* mighty mild* milky minty miry misty moist
moldy moody* mossy mousy mucky muddy muggy murky mushy musky musty mute* naive* narrow nasty* natty
near* neat* needy nerdy nervy new* newsy nice* nifty nimble* nippy noble* noisy* nosy numb* nutty
odd* oily old oozy pale* paltry pasty patchy peachy pearly peaty peppy perky pert* pesky petty phony
picky pink pithy plain* plucky plump plush poky polite* poor* porky portly posh pretty pricy prim*
prissy proud* pudgy puffy pulpy punchy puny pure* pushy racy rainy rangy rank rare* rash* raspy
ratty raw ready* real red reedy remote rich* rife ripe* risky ritzy rocky roomy ropy rosy* rough*
round* rowdy ruddy rude* rummy runny rusty sad* safe* sage* saggy salty sandy sane* sappy sassy
saucy scaly scant scanty scarce* scary seamy seedy severe sexy shabby shady shaggy shaky sharp*
sheer shifty shiny shoddy short* showy shrewd shrill shy sick* silky silly silty simple* skimpy
skinny slack sleazy sleek* sleepy slick slight slim* slimy slinky sloppy slow* slushy sly small
smart* smelly smoggy smoky smooth smug* snaky snappy snarly sneaky snide snooty snotty snowy snug*
soapy soft* soggy soon sooty soppy sore* sorry sound* soupy sour* spare sparse speedy spicy spiky
spiny spongy spooky sporty spotty spry stale starchy stark* starry steady steamy steely steep*
stern* sticky stiff* still stingy stinky stocky stodgy stony stormy stout* strange strict strong
stubby stuffy stumpy sturdy suave subtle* sudsy sulky sultry sunny sure* surly swampy swanky sweaty
sweet* swift* tacky tall tame* tan tangy tardy tart* tasty tatty taut* tawny teary teeny tense*
terse* testy thick* thin* thirsty thorny tidy* tight* tinny tiny tipsy toasty toothy touchy tough
trashy trendy tricky trim* trite true trusty tubby tweedy twisty ugly vague* vain* vast* vile* wacky
wan* warm* warty wary* wavy waxy weak* wealthy weary* weedy weepy weighty weird* wet* wheezy whiny
white wide* wild* wily wimpy windy wintry wiry wise* wispy witty wobbly wonky woody woolly woozy
wordy wormy worthy wry yeasty young yucky yummy zany zesty zippy
