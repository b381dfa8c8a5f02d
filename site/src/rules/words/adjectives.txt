able airy angry
bad/worse/worst baggy bald balmy bare big black bland blank bleak blond blue blunt bold bony bossy
bouncy brainy brash brave breezy brief bright briny brisk broad brown bubbly bulky bumpy burly bushy
busy
calm catchy chatty cheap cheeky cheery chewy chilly choppy chubby chunky classy clean clear clever
close cloudy clumsy coarse cold comfy cool corny costly cosy coy cozy crafty craggy cranky crazy
creaky creamy creepy crisp crispy crude cruel crunchy crusty curly curt curvy cute
daft dainty damp dandy dank dark deadly deaf dear deep deft dense dewy dim dingy dire dirty dizzy
drab dreamy dreary drowsy dry dull dumb dusky dusty
early earthy easy edgy eerie empty
faint fair false fancy far/farther/farthest/further/furthest fast fat feeble few fierce fiery filthy
fine firm fishy fit fizzy flaky flashy flat flimsy floppy fluffy foamy foggy fond foul foxy frail
frank free fresh friendly frisky frosty frothy fruity full funky funny furry fussy fuzzy
gaudy gaunt gentle giddy glad glassy gloomy glossy glum good/better/best gory grand grassy grave
gray greasy great greedy green grey grim grimy gritty groggy gross grubby gruff grumpy guilty gusty
hairy handy happy hard hardy harsh hasty hazy heady healthy hearty heavy hefty high hilly hoarse
holy homely hot huge humble hungry husky
icy idle inky itchy
jaunty jazzy jolly juicy jumpy
keen kind
lacy lame lanky large late lazy leafy leaky lean light likely limp little lively lofty lonely long
loose loud lousy lovely low lowly lucky lumpy lush
mad marshy mean meaty meek mellow merry messy mighty mild milky minty misty moist moody mossy mucky
muddy muggy murky mushy musty
narrow nasty naughty near neat needy nerdy new nice nifty nimble nippy noble noisy nosy nutty
odd oily old
pale perky pesky petty picky pink pithy plain plucky plump plush polite poor posh pretty prickly
prim proud puffy puny pure pushy
quaint queasy quick quiet quirky
racy rainy rare rash raw ready red reedy remote rich ripe risky rocky roomy rosy rough round rowdy
ruddy rude runny rusty
sad safe salty sandy sane sassy saucy scaly scant scarce scary scruffy seedy severe shabby shady
shaggy shaky shallow sharp sheer shiny short showy
shrewd shrill shy/shyer/shyest/shier/shiest sick silky silly simple sincere
skinny slack sleek sleepy slick slight slim slimy
sloppy slow sly/slyer/slyest/slier/sliest small smart smelly smoky smooth
smug snappy sneaky snowy snug soapy soft soggy soon sooty sore sorry sound sour spare sparse speedy
spicy spiky spooky sporty spotty spry/spryer/spryest/sprier/spriest stale
stark steady steamy steep stern sticky stiff still
stingy stocky stony stormy stout straight strange strict strong stuffy sturdy subtle sulky sunny
sure surly swampy sweaty sweet swift
tacky tall tame tangy tardy tart tasty taut tense terse thick thin thirsty thorny tidy tight tiny
tough trendy tricky trim true trusty
ugly unhappy
vague vain vast vile
wacky warm wary wavy waxy weak wealthy weary weedy weird wet white wide wild wily windy wintry wiry
wise wispy witty wobbly woody woolly woozy wordy worthy
yellow young yummy
zany zesty
