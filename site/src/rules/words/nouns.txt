abacus abbey abbot abdomen ability abode absence
abyss acacia academy accent accessory accident accommodation
accordion accuser achievement acid acorn acre acrobat action activity actor actress ad adage adder
addict addition adjective administration admiral admirer
admission adolescent adult advantage advent adventure
adverb advert advertisement adviser aeon aerial affair affection afternoon agate agency agenda agent
agony agreement aide ailment airline airport airship airway aisle album alcove alder ale algorithm
alias alibi alien allergy alley alliance alligator allowance alloy almanac almond aloe alpaca alpha
alphabet altar alternative altitude alto amateur ambassador ambition ambulance amoeba amp amulet
amusement anagram analogy analyst ancestor anchovy anemone angel angler animal ankle anniversary
announcement announcer anorak ant antelope antenna anthem antic antique antler anvil anxiety aorta
apartment apex aphid apology app appearance appetite apple appliance application appointment apricot
apron aquarium aqueduct arbor arcade archer architect archive archway area arena argument aria ark
armada armchair armful armor armour armpit army aroma arrangement array arrival arrow arsenal art
artery article artisan artist ascender ascent ash aside asp aspect aspen assassin assembly
assessment asset
assignment assistant association assumption assurance aster asteroid athlete atlas atmosphere atoll
atom attic attitude attorney attraction audience auger auk aunt aura aurora author authority auto
autumn avalanche avatar avenue aversion aviary aviator avocado awl awning axiom axle azalea
babe baboon baby backbone background backpack badge bagel bagpipe baker bakery balcony ball ballad
ballet balloon ballot balm bamboo banana bandit bangle banjo banker banner banquet barb barbecue
barber bard barn barnacle baron barrel barrier baseball baseline basement basin basket basketball
bass bassoon batch bath bathroom bathtub baton batten battery bauble bayou bazaar beacon beagle beak
beaker bean beard bearer beast beater beau beauty beaver beck bedroom bee beech beehive beer beet
beetle beggar beginner beginning behavior behaviour being belfry belief believer bell belle belly
bench beret berry beta bevel beverage bevy bib bible bicycle bidder biker bikini bilge billion
billionth bin
binder binge biography biome biped birch bird birth birthday biscuit bishop bistro bit black
blackbird blade blanket blazer blemish blender blessing blight blimp blip blizzard blob bloc bloke
blonde blotch blouse blower blue bluebell blurb boa boar boater boathouse bobbin bobcat body bog
boiler bollard bone bonfire bongo bonnet bonus bookcase booklet boon boor booth borough bottom bough
boulder boundary bounty bouquet bout bower bowler boxer boy boyfriend bra bracelet bracket brain
bramble brandy brat bread breaker breakfast breast breath breeze brewer brewery briar brick bride
bridle brig brigade brink brochure broker bronco bronze brooch brook broom broth brother brow brown
brownie browser brunch brute bucket buddy budgie buffer buffet buggy bugle builder building bulb
bull bulldog bullet bum bumper bun bungalow bunker bunny bureau burger burglar burial burner burr
bus bush bushel business butcher butler buttercup butterfly buyer buzzard buzzer bye bylaw bypass
byte byway
cab cabbage cabin cabinet cad caddy cadence
cadet cafe cairn calculation calendar calf/calves caller calorie
camel cameo camera camper campfire campus can canal canary cancer candidate candle candy cane canine
cannon canoeist canon canopy canteen canvas canyon capability capacity cape caper capital capsule
captain caption captive captor car carafe caramel carat caravan carbon carcass card cardigan career
carer cargo/cargoes carnival carnivore carol carouser carp carpenter carpet carriage carrier carrot
cartel carton cartoon carver carving cashew cashier casino cask casket caste castle cat catalog
catcher category cathedral catkin cauldron causeway cavern cavity cedar ceiling celebration
celebrity cell cellar cello cemetery census cent centaur century cereal ceremony chalet chalice
chamber champ champion championship channel chap chapel
chapter character charger chariot charity charter chasm
cheek cheese cheetah chef chemical chemist cheque cherry cherub chest chestnut chick chicken chief
child/children childhood chimney chimp chin chink chisel chive chocolate choice choir chord chore
chorus chum chunk church chute cicada cider cigar cigarette cinder cinema cipher circuit
circumstance circus cistern citadel citizen city clam clan clarinet classic classroom clause cleaner
clearing cleat cleaver clef cleft cleric clerk client cliff climate climax climber clinic clipper
clique clod closet closure cloth clove clover clue coal cob cobbler cobra cobweb cockle cockpit
coconut cocoon coda coder coffee coffer coffin cog cohort cola cold collar colleague collection
collector college collie collision colon colonel colony colt column coma combination combo comedy
comet comic comma commander commission commitment committee common commune community companion
company comparison compass competitor complaint complex
component composer compound computer comrade concentration
concept concert concession conch conclusion concourse concussion condition condo condor cone
conference conifer conker connection conquest
conscience consequence consideration consonant constant consumer
container content context continent contour contribution convent convention conversation conversion
conveyor convoy cooker cookie cooler coop coot cop copier copper copse coracle coral cord cordon
core corgi corn cornea cornet cornice corona coroner corporation corpse corral corridor corsair
corset costume cot cottage cotton couch cougar council counselor country county coup coupe coupon
courier course courtyard cousin cove coven cow coward cowboy cowl cox coyote crab cracker crag
cranium cranny crate crater crayon craze creation creator creature creed creek creeper crepe
crescent crevasse crevice crew crib cricket crier crime criminal crisis/crises crisp critic critter
crock crocodile crocus croft crone crony crook crooner crossing crowbar cruiser crumb crumpet
crusade crust crutch crypt crystal cub cuckoo cucumber cuisine culprit cult culture culvert cupboard
cupcake cur curate curator curfew curio curlew currant currency current curry cursor curtain cusp
custard custom customer cutlass cutlet cutter cutting cyclist cyclone cygnet cylinder cymbal cynic
cypress cyst czar
dad daddy daffodil dagger dahlia dairy daisy dale dame damsel damson dancer dandelion danger darling
database daughter day daydream deacon deadline dealer dean dear death debit debt debtor debut decade
decal decimal decision decoration decoy deed default defect defence defense deficit definition
degree deity deli delivery dell delta deluge demo demon den density dentist department departure
depot depth deputy derby descender descent description designer desk desktop despot dessert
destination
destiny detective determination detour deuce device devil
diagram dialect dialog dialogue diameter diamond diaper
diary dictionary diesel diet difference difficulty digger digit dike dilemma dime dimension dimple
din diner dinghy dinner dinosaur diode diploma
dipper direction director directory dirge disappointment disaster
disc discipline disco discount discovery discussion disease
disk distance distribution district ditty diva divan
diver division divot docker doctor dodo doe doer dog dogma doily doll dollar dollop dolly dolphin
dolt domain dome domino/dominoes donkey donor donut door doorbell doorstep doorway dorm
dormouse/dormice doughnut dove dowel downpour dowry dozen dragon dragonfly drake dram drama draught
drawer drawing dray dreamer dresser drifter driver droplet drover druid drummer dryer duchess duchy
duckling duct dud dude due duet dugout duke dummy
dumpling dune dungeon duo duster duty duvet dwarf/dwarves/dwarfs dynamo
dynasty
eagle ear earl earner earring earth earthquake earwig easel eater eave echo/echoes eclair economist
economy edict edition editor eel effect effigy effort egg ego egret eight eighteenth eighth
eightieth eighty elder election
elegy element elephant elevator eleven eleventh elf/elves elite elixir elk ellipse elm embassy ember
emblem
embryo emerald emergency emir emission emoji emotion emperor empire employee employer empress emu
enamel encore encouragement ending enemy energy engine
engineer enigma entity entrance entree entry envelope environment envoy
enzyme eon epic episode epoch/epochs equation equator equinox era eraser ermine errand error essay essence
estate estuary ethic euro evaluation eve evening event evil ewe ewer exam examination examiner
example exception excess excision excursion exhibition expanse expansion expectation expense
experiment expert explanation explorer explosion expression extension extent exterior extra extreme
eyeball eyebrow eyelash eyelet eyelid eyrie
fable fabric facade facet facility fact faction factory faculty fad failure fair fairy faith falcon
family famine fanatic fanfare fang fantasy farce farmer fat fate father faucet faun favorite
favourite feat feather fedora fee feeder feeler feeling feint feline fellow felon female fen fencer
fender fern ferret festival fete fever fiasco fiber fibre fiction fiddler fiend fiesta fife
fifteenth fifth fiftieth
fifty fig fighter filly fin final finale finch finder fir firefly fireman/firemen fireplace firework
firm first fisher fissure fist five fixer fixture fjord flagon flamingo flan flannel flask flat flaw
flea fleck fleece fleet flier flight flint flipper floe florist flour flue fluid fluke flume flurry
flute flyer foal fob foe foghorn folder folio folk follower folly font food foot/feet football
footpath footprint footstep foray forearm forehead forest forger formula fort fortieth fortress
fortune forty
forum fossil foundation founder foundry fount fountain four fourteenth fourth fowl fox foxglove
foyer fraction
fracture fragment fragrance framework franc fraud freckle freezer freight frenzy fresco friar fridge
friend friendship frieze frigate fright frill fringe fritter frock frog frond frontier fruit fugue
funeral funnel fur furlong furnace furrow fury futon future
gable gadget gaffe gaggle gait gala galaxy gale gall galleon gallery galley gallon gambit gamer
gamma gander gang gangway gannet gantry gap garage gardener gargoyle garland garment garnet garret
garter gas gasket gate gateway gavel gazebo gazelle gecko geek gel gem gender gene general
generation generator genie genius genome genre gent geode gerbil germ geyser ghost ghoul giant
gibbon gig gill gimmick gin giraffe girder girdle girl girlfriend girth giver gizmo glacier glade
gland glass glen glider glitch glob globe glory glove glut glyph gnat gnome gnu goal goalie goat gob
goblet goblin god goddess goggle golfer gondola gong good goof goon goose/geese gopher gorilla
gosling gospel gourd government governor gown grail grain gram grammar granary
grandchild/grandchildren granddaughter grandfather grandma grandmother grandpa
grandparent grandson granny grape grater grave
graveyard gray grebe green greeting gremlin grey grid griddle griffin grille grinder grit grocer
grocery groove grotto/grottoes grouch grove grower growth grub grudge guardian guava guest guild
guinea guise guitar gulch gulf gull gullet gully gum gun gunner gunwale guppy guru gutter guy gym
gymnast
habit habitat hacker hag haiku hair hairbrush haircut
half/halves hall hallway halo halter ham hamlet hammock
hamster handbag handful handler handrail handshake hangar hanger hare harem harmony harpoon harpy
harrier harrow hart hasp hat hatchet hater hatter haunch haven hawk hawser hawthorn haystack hazard
haze hazel headache header heading headland headline healer hearing hearse heart hearth heater heath
heather heaven hedgehog hedgerow heifer height heir heiress heist helix hello helm helmet helper hen
herb hermit hero/heroes heroine heron herring hex hexagon hiccup hideout high highland highway hiker
hill hillock hillside hilltop hilt hind hip hippo historian history hive hob hobby hobo holder
holiday holly home homeland honey hood hoodie hoof/hooves/hoofs hoop hopper horde horizon hormone
horn hornet horror horse horseshoe hose hospital hostage hostel hostess hotel hour houseboat
household hovel hub hue hulk hull human humor humour hump hundred hundredth hunk hunter hurdle
hurricane
husband husk hut hutch hybrid hydra hydrant hyena hymn hyphen hypothesis/hypotheses
ibex ibis iceberg icebox icicle icon idea ideal identity idiom idiot idler idol idyll igloo iguana
ill illness illusion image immigrant imp impala impression improvement impulse incentive incident
incision incisor income incursion indicator individual industry infant infection inferno ingot
ingredient initial injection injury inkling inkwell inlay inlet inmate inn inning input inquiry
insect inset inside insider insight insole inspector instance instant instinct institution
instruction instrument insurer intake integer intent intention interface interior intern interval
intro introduction intruder invader invasion
invention inventor inverse investigation investment investor
invitation ion iota iris irony island isle islet item ivory ivy
jackal jackdaw jacket jackpot jade jaguar jailer jamb janitor jaunt javelin jaw jay jeep jelly
jersey jester jetty jewel jib jibe jiffy jigsaw job jockey jogger joiner joint joist joker joule
journal journalist jowl joy jubilee judgment jug juggler juice jumbo jumper junction jungle junior
juniper junk juror jury justice
kangaroo kayak kazoo kebab keeper keepsake keg kennel kerb kernel kestrel ketch kettle keyboard
keyhole keypad keystone keyword kidney killer kiln kilo kilt kimono kind king kingdom kingfisher
kink kiosk kipper kit kitchen kite kitten kitty kiwi knack knapsack knave knee knell knife/knives
knight knob knoll knuckle koala
lab laboratory lad ladder lady ladybird ladybug lager lagoon lair laird lake lama lamb lamp lancer
landing landlady landlord landmark landscape lane language lantern lanyard lapel laptop larch larder
lark larva/larvae laser lass lasso lath lathe latitude latte lattice laundry laurel law lawn lawsuit
lawyer layout lea leader leaflet league learner leather ledge ledger lee leech leek legacy legend
legion legume lemming lemon lemur lender length lens lentil leopard lesson lettuce levee liar
liberty library licence lichen lid life/lives lifeboat lifestyle lifetime lighter lighthouse lilac
lily limb lime limerick limo limpet linen liner lining linnet lintel lion lioness lip liquid liquor
listener liter litre liver livery lizard llama lobe lobster local locale location loch/lochs locker locket
locust lode lodger loft logbook logger login logo loin lollipop lolly loner loo lookout loon
loophole lord lorry loser loss lot lotion lottery lotus louse/lice lout lover low lowland loyalty
lozenge lullaby lunatic lung lupin lute luxury lynx lyre lyric
macaroon macaw mace machine mackerel macro madam maestro magazine mage maggot magician magnet
magnolia magpie maid maiden mailbox main major majority maker malady male mall mallard mallet malt
mama mamba mammal mammoth manager manatee mandate mandolin mane maneuver manger mango/mangoes mania
maniac manner manoeuvre manor manse mansion mantel mantis mantle mantra manual manufacturer maple
marathon marble mare margin marigold marina marine mariner marker marlin marmot marquee marriage
marrow marsh marshal mart marten martin martyr mascot mason massacre masseur mast mastiff mat
matador material matinee matron mattress maw maxim maximum mayfly mayor maze mead meadow meal
meaning measurement meat mechanic mechanism medal median medic medicine medium medley meerkat
meeting melody melon member membership meme memento
memo memoir memorial memory mentor menu merchant mercy
merger meringue mermaid mesa messenger metal metaphor meteor meter method metre metro microbe
microwave middle midge migrant mile milestone miller million millionth mimic mimosa minaret miner
mineral mini
minim minimum minion minister ministry minivan mink minnow minor minority minstrel minuet minus
minute miracle mirage miser misery misfit mishap missile mission missive mister mite mitt mitten
mixer mixture moat mobile moccasin mocha mode modem module mogul molar mole molecule mollusc mom
moment mommy monarch/monarchs monastery money mongrel monk monkey monocle monsoon monster month
monument mood moon moonbeam moorhen mooring moped moral morass moray morel morn morning moron morsel
mortal mortar mortgage mosaic mosque mosquito/mosquitoes moss
mote motel moth mother motif motive motorcycle
motorway motto mound mountain mourner mouse/mice mouser mousse mouthful movement mover movie mower
muff muffin mule mullet mum mummy mural murderer muscle museum mushroom musical musician musket
mussel mustang mutant mutation mutiny mutt myriad myrtle mystery mystic myth
nacho nanny nape napkin nappy narrative narrator narrowboat narwhal nation native nature nave navel
navigator navvy navy nay nebula neck necklace
negative neighbor neighborhood neighbour neighbourhood nephew nerd
nerve nettle network neuron neutron newbie newborn newcomer newspaper newt nib niche nickel nickname
niece night nightingale nightmare nine nineteenth ninetieth ninety ninja ninth nit noble node nodule
noise nomad nominee
noodle nook noon noose norm nostril notation notebook notion nought noun nova novel novelty novice
nozzle nuance nub nugget nuisance numeral nun nursery nut nutmeg nutshell nylon nymph
oaf oak oar oarlock oasis/oases oat oath obelisk objective obligation oblong oboe observation
observer obstacle ocarina occasion occupation occurrence ocean ocelot octagon octave octet octopus
oddity ode odor odour odyssey offence offense office officer official offset ogre ohm okapi olive
omega omelet omen omission omnibus omnivore one onion onlooker onset opal opener opening opera
operation operator opinion opponent opportunity opposite opposition
optic option oracle orange orator orb orc
orca orchard orchestra orchid ordeal ore organ
organisation organization origin original oriole ornament orphan
osier osprey ostrich otter ounce outcast outcome outcrop outcry outfit outing outlet outlook outpost
output outrage outsider oval ovary ovation oven overall overcoat overseer overture overview owl
owlet owner ox/oxen oxbow oxide oyster
pacer packer packet pact paddock paddy padlock pagan pageant pagoda pail painter painting pal palace
palate palette pall pallet pamphlet pancake panda pane panel pang panic panorama pansy panther
pantry papa papaya parable parachute paradox paragraph parameter parasol parcel parent parish parka
parlor parlour parody parrot parsnip parson participant particle partner partridge passage passenger
passion passport password past pasta pastel pastime pastor pastry pasture pasty pate path pathway
patient patio patriot patron patty pauper pavement pavilion payer payment pea peach peacock peanut
pear pearl peasant pebble pecan pedant pedestal pedlar pelican pellet penalty pencil pendant
pendulum penguin pennant penny/pennies/pence pension peony people percent percentage perception
performance performer perfume peril period perm person persona personality perspective pest pestle
petal petition petrel petunia pew phantom pheasant phial philosopher phobia phoenix photo
photographer photon physician pianist piano piazza piccolo picker picket pickup picnic pie pier pig
pigeon piggy piglet pigment pike pilgrim pill pillar pillow pimple pincer pineapple pinion pink
pinnacle pint pip piper pipit piranha pirate pistol piston pitcher pitfall pixel pixie pizza placard
plaid plain planet plank planner planter plaque plastic plateau platform platoon platter player
playground plaza plea pleasure plinth plover ploy plum plumber plume plural plus poacher pod podium
poem poet pointer poker policy politician polka polygon polyp poncho pond pontoon pony pooch poodle
pope poplar poppy population porch porcupine porpoise portal porter porthole portion portrait poser
positive posse possession possibility possum postcard poster posture posy potato/potatoes pothole
potion pottery pouch prairie pram prank prawn prayer preacher predator prediction preface prefect
preference prefix prelude premier premise premium preparation presence presentation president
pressure pretzel pride priest primate primer primrose prince princess principal principle printer
prior priority priory prism prison prisoner private privilege pro problem procedure processor
producer product production profession professor profile
prom promotion prong pronoun proof propeller property
prophet proportion proposal prospect protein protocol proton proverb province prow proxy prude psalm
pub publisher puck pudding puddle puffin pulley pulp pulpit pulsar puma pumpkin pundit punk punnet
punter pup pupa/pupae pupil puppet puppy puree purple purpose pursuit pylon pyramid pyre python
quad quail qualification quality qualm quantity quark quart
quarter quartet quasar quay queen quiche quill quince
quirk quiz/quizzes quota
rabbi rabbit rabble raccoon racer racket radar radiator radical radio radish raffle rafter rag
raider railing railroad railway rainbow raincoat raindrop raisin rambler rampart ranch rancher
ranger rapid rapier rapper raptor rarity rascal raspberry rat ratchet rating ratio raven ravine ray
razor reaction reactor reader reading reality realm reaper reassurance rebate rebus receipt receiver
reception
recess recession recipe recital recluse recommendation
recorder recording recovery rectangle rector red reduction
redwood reed reef referee reference reflection reflex
refrigerator refuge refugee regatta regent reggae regime
regiment region registration regulation rejection relation
relationship relative relic relief religion remainder
reminder remnant removal remover rental replica
reporter representative reptile republic reputation requirement
rescuer researcher reservation reservoir residence resident residue resin resolution resonance
resource response responsibility restaurant retina reunion revenue reverie reversal reviewer
revision revival
revolution revue rhino rhythm rib ribbon rider ridge riff rift rill rim rind ringer ringlet rink
riser rite ritual river riverbank riverbed rivulet roach road robber robbery robe robin robot rocker
rocket rod rodent rodeo roe rogue role roller romance rondo roofer rooftop rook rookery rookie room
rooster rosary rose rosette roster rota rotor routine rover rowan rowboat rower royal rubber ruby
rucksack rudder ruff ruffian rug ruler rum rumba rumor rumour rump rune rung runner runt runway
rupee ruse rut rye
saber sable sabre sac sachet safari safe saga sage sailboat sailor saint sake salad salami salary
sale salon saloon salsa salve salvo samba samosa sampan sanctuary sandal sandbank sandbar sandwich
sapling sapphire sardine sari sarong sash satchel
satellite satin satire satisfaction satyr sauce saucepan saucer
sauna sausage savage savanna saver saving savior sax saxophone scab scaffold scallop scalp scalpel
scamp scandal scanner scarab scarecrow scarf/scarves/scarfs scenario scene scholar scholarship
schooner science scientist scion scissor sconce scone scooter scope scorer scorpion scoundrel scow
scraper screw scribe scrum sculptor sculpture scythe sea seabed seabird seagull seahorse seam seance
seaport seashell seashore second secret secretary sect section sector security sedan sedge seedling
seeker seer seesaw segment seizure selection self/selves selfie seller semi semicolon seminar senate
senator sender senior sensation sensor sentry sepal sequel sequence sequin serenade serf sergeant
serial serif sermon serpent serum servant server serving sesame session settee setter setting
settler setup seven seventeenth seventh seventieth seventy sewer sex sextant shack shaft shaker
shallot shallow sham shaman
shampoo shamrock shank shanty shard shark shawl sheaf/sheaves sheath sheen sheepdog sheet
shelf/shelves shepherd sherbet sheriff sherry shilling shin shingle shipment shipwreck shipyard
shire shirt shoal shoe shoelace shopper shore short shortage shortcut shot shrew shrimp shrine shrub
shutter shuttle sibling sickle sidewalk siding siege sierra siesta sigma signature signboard signet
signpost silk sill silo silver simile sinew singer single sinker sinner sinus sir siren sister sitar
sitcom site sitter situation six sixteenth sixth sixtieth sixty skater skein skeleton skewer skier
skiff skill skillet
skipper skit skittle skull skunk sky skylark skylight skyline slab slalom slat slayer sledge sleeper
sleeve sleigh sleuth slicer slider slipper slipway sliver slob sloe slogan sloop sloth slum smith
smithy smock smoker smuggler snail snapper snapshot sneaker sniper snippet snob snorer snorkel snout
snowball snowdrop snowflake society socket sod soda sofa soiree soldier sole solid solo solution
solvent solver son sonata song songbird sonnet soprano sorbet sorcerer sorceress sore sorrow sortie
soul soup souvenir sower spa spacer spade spaniel spanner sparrow spasm spate spatula speaker spec
special specialist speck speckle spectacle spectator speech sphere sphinx spider spigot spindle
spine spinner spinney spire spirit spleen splint spoiler spoke spoonful spore spouse sprat spree
sprig sprite spruce spud squad squall squid squiggle squire squirrel stable stadium stag stair
staircase stairway stallion stamen stampede stance standard stanza stapler starch starling starter
statement statistic statue statute steak steamboat steamer steed steel steeple stench stencil steppe
stereo stern steward sticker stigma stile stilt stinger stirrup stoat stocking stoic stoker
stomach/stomachs stool stopper storey stork story stove stowaway strait stranger strategy straw
strawberry streamer street strength striker strobe student studio sty stylus sub subset substance
suburb subway success successor sucker suffix suggestion suitcase suite suitor sultan sultana
summary summer summit sump sunbeam sundae sundial
sunflower sunrise sunset supermarket supper supplier supporter
surfer surgeon surgery surname surplus survivor swan swarm swath sweater swede sweeper sweet swift
swimmer sword sycamore syllable symbol sympathy symphony symptom synonym syringe syrup system
tab tabby tablet taboo taco tactic tadpole taker tale talent talisman talker talon tandem tang
tangent tangerine tango tank tankard tanker tanner tantrum tapestry tapir tariff tarn tarot tarp
tart tartan tassel taster tatter tavern tea teacher teacup teal teapot teardrop teasel teaser
teaspoon technique technology teddy teen teenager telegram telescope television teller temp
temperature tempest template temple tempo ten tenant tendency tender tendon tendril tenet tenon
tenor tension tent tentacle tenth tenure tepee terminal termite tern terrace terrain terrier
territory terror tester textile texture theater theatre theft theme theorem theory therapy thermos
thesis/theses thicket thief/thieves thigh thimble thing thinker third thirst thirteenth thirtieth
thirty thistle thong
thorn thought thousand thousandth threat three threshold thriller throat throne thrush thug tiara
tibia tic
ticker ticket tide tier tiff tiger tigress tiller timber timer timing tin tinge tipple tirade titan
tithe toad toadstool toaster toddler toffee toga toilet token tomato/tomatoes tomb tomcat tome
tomorrow ton toner tong tongue tonic tonne tonsil
tool toolbox tooth/teeth toothbrush toothpaste topaz topic topping tor
tornado torpedo/torpedoes torrent torso tortilla tortoise torture tot totem toucan tourist
tournament towel town towpath towrope toxin tracer tracker tract tractor trader tradition tragedy
trailer trainee trainer trait traitor tram trance transit transition trapeze trapper trauma traveler
traveller trawler tray treadle treasurer treatment treaty treble tree treetop trellis tremor trench
tress trestle triad trial triangle tribe tribute tricycle trident trifle trike trinket trio tripod
trivet trolley trombone trooper trope trophy tropic trough troupe trouser trout trove trowel truant
truce trucker truffle trunk trustee truth tsar tub tuba tube tuber tuft tugboat tulip tumbler tummy
tumor tumult tuna tuner tunic turban turbine tureen turf turkey turnip turret turtle tusk tutu
tuxedo tweed twelfth twelve twentieth twenty twig twin twinge twister twit two tycoon typhoon typist
typo tyrant tyre
udder ukulele ulcer umbrella umpire uncle unicorn uniform union unit universe university upturn
urchin urn usage user utensil utility utopia
vacancy vacation vaccine vagabond vale valet valley valve vamp vampire van vandal vane vapor vapour
variable variant variety vase vassal vat vector vegan vegetable vehicle vein velocity vendor veneer
venom venue veranda verb verdict verse version vertex vessel vestry veteran veterinarian veto/vetoes
viaduct vial vibe vicar vice victim victor victory video viewer viewpoint vigil viking villa village
villager villain vine vineyard vintage vinyl viol viola violet violin viper virtue virus visa visage
vise vision visitor visor vista visual vitamin vixen vizier vocal volcano/volcanoes vole volt
voltage volume vortex voter voucher vowel voyager vulture
wad wader wafer wagon wagtail waif waist waiter waitress waiver walker walkway wallaby wallet walnut
walrus wand wanderer warbler warden warder wardrobe ware warehouse warlock warning warren warrior
warship wart washer wasp watcher waterfall waterway watt wattle waxwork way weakness weapon wearer
weasel weaver web website wedding week weekday weekend weevil weft weir weirdo welder welt
werewolf/werewolves western wetland whale whaler wharf/wharves/wharfs wheelchair whelk whelp wherry
whiff whim whippet whirlpool whisker whiskey whisky white whole whorl wick wicket widget widow
widower width wife/wives wig wigwam wildcat willow wimp winder windfall windlass windmill window
wine winery winger winkle winner winter wiper wisp wit witch wizard woe wok wolf/wolves woman/women
womb wombat wood woodland woof wool worker workshop world worm worrier wraith wrapper wreath wren
wrestler wretch wrist writ writer writing
xylophone
yacht yak yam yard yarn yawl year yeast yellow yesterday yeti yew yogi yogurt yokel yolk youngster
youth yucca yurt
zealot zebra zenith zephyr zero/zeros/zeroes zinnia zipper zither zodiac zombie zoo
