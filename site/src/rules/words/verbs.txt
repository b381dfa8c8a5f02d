abandon abate abide abolish abort abound absorb abuse accelerate accept access accommodate accompany
accomplish accord account accrue accumulate accuse ace ache achieve acknowledge acquire act activate
adapt add address adhere adjust admire admit+ adopt adore adorn advance advertise advise advocate
affect affirm affix afford age agree aid ail aim air alarm alert alight align allege allocate allot+
allow allude allure ally alter amass amaze amble ambush amend amount amplify amuse analyse analyze
anchor anger angle animate annex announce annoy anoint answer anticipate ape apologize appeal appear
appease append applaud apply appoint appreciate approach
appropriate approve approximate arc arch argue arise/arose/arisen
arm arouse arrange arrest arrive ascend ask aspire assail assault assemble assent assert assess
assign assist associate assume assure astonish astound atone attach attack attain attempt attend
attest attract attribute auction audit avail avenge average avert avoid avow await
awake/awoke/awoken awaken award awe axe
babble back badger baffle bag bail bait bake balance bale balk ban band bandage bang banish bank bar
bare bargain barge bark barter base bash bask baste bat bathe batter battle bawl bay beach bead beam
bear/bore/borne beat/beaten beckon become/became bed beep befriend beg begin+/began/begun behave
behold/beheld belch believe bellow belong belt bend/bent benefit berth bestow bet/bet betray
bewilder bias bicker bid/bid bide bike bill billow bind/bound bite/bit/bitten blab blacken blame
blare blast blaze bleach bleat bleed/bled blend bless blind blink blister bloat block blog bloom
blossom blot blow/blew/blown bluff blunder blunt blur blurt blush board boast boat bob bode boil
bolster bolt bomb bond boo book boom boost boot border bore borrow boss botch bother bottle bounce
bound bow bowl box brace brag braid brake branch brand brave brawl bray breach break/broke/broken
breathe breed/bred brew bribe bridge brief brighten brim bring/brought bristle broadcast/broadcast
broaden broil brood browse bruise brush bubble buck buckle bud budge budget buff bug build/built
bulge bully bumble bump bunch bundle bungle bunk buoy burden burn/burned/burnt burp burrow
burst/burst bury bust bustle butt butter button buy/bought buzz
cable cache cackle cage cake calculate call calm camp campaign cancel canoe
canter cap capsize capture care careen caress carouse carry cart carve cascade case cash cast/cast
catch/caught cater cause caution cave caw cease cede celebrate cement censor censure center centre
certify chafe chain chair chalk challenge chance change chant char charge charm chart chase chat
chatter cheat check cheep cheer cherish chew chide chill chime chip chirp choke chomp
choose/chose/chosen chop chuck chuckle chug churn circle cite claim clamber clamp clang clank clap
clarify clash clasp class classify clatter claw clean cleanse clear cleave clench click climb clinch
cling/clung clink clip cloak clock clog clone close clot clothe cloud clown club cluck clump cluster
clutch clutter coach coast coat coax cobble code coerce coil coin coincide collapse collect collide
color colour comb combat combine come/came comfort command commence commend comment commit+ commute
compare compel+ compete compile complain complete complicate comply compose comprehend compress
comprise compute con conceal concede conceive concentrate concern conclude concur+ condemn condense
conduct confer+ confess confide configure confine confirm conflict conform confront confuse conjure
connect conquer consent conserve consider consist console conspire construct consult consume contact
contain contend contest continue contract contrast contribute control+ convene converge converse
convert convey convict convince coo cook cool cooperate coordinate cope copy cork corner correct
correspond corrode corrupt cost/cost cough count counter couple court cover covet cower crack
crackle cradle craft cram cramp crane crank crash crave crawl creak cream crease create credit
creep/crept crest cringe crinkle criticize croak croon crop cross crouch crow crowd crown cruise
crumble crumple crunch crush cry cube cuddle cue cuff cull cultivate cup curb curdle cure curl curse
curve cushion cut/cut cycle
dab dabble dam damage dampen dance dangle dare darken darn dart dash date daub daunt dawdle dawn
daze dazzle deafen deal/dealt debate debug+ decay deceive decide deck declare decline decode
decorate decrease decree dedicate deduce deduct deem deepen deface defeat defend defer+ define
deflate deflect defuse defy delay delegate delete delight deliver delude delve demand demolish
demonstrate denote dent deny depart depend depict deplete deploy deposit depress deprive derail
derive descend describe desert deserve design desire despair despise destroy detach detail detain
detect deter+ determine develop devise devote devour dial dice dictate die differ dig/dug digest
dilute dim diminish dine dip direct disable disagree disappear disappoint disarm discard discern
disclose discourage discover discuss disguise disgust dish dislike dismay dismiss disobey dispatch
dispel+ display dispose dispute disrupt dissolve distinguish distort distract distribute disturb
ditch dither dive/dived/dove diverge divert divide divorce dock document dodge dole dominate don
donate doodle doom dose dot dote double doubt douse down download doze draft drag drain drape
draw/drew/drawn drawl dread dream/dreamed/dreamt dredge drench dress dribble drift drill
drink/drank/drunk drip drive/drove/driven drizzle drone drool droop drop drown drowse drug drum dry
dub duck duel dull dump dunk dupe duplicate dust dwarf dwell/dwelt/dwelled dwindle dye
earn ease eat/ate/eaten ebb eclipse eddy edge edit educate eject eke elapse elbow elect elevate
eliminate elope elude email embark embarrass embed+ embody embrace emerge emit+ emphasize employ
empty emulate enable enact encase enchant enclose encode encounter encourage end endear endorse
endow endure enforce engage engrave engulf enhance enjoy enlarge enlist enquire enrage enrich enroll
ensnare ensue ensure entail enter entertain entice entitle entrust envy equal equate equip+ erase
erect erode err erupt escape escort establish estimate etch evade evaluate even evict evoke evolve
exaggerate exalt examine exceed excel+ exchange excite exclaim exclude excuse execute exercise exert
exhale exhaust exhibit exile exist exit expand expect expel+ experience expire explain explode
exploit explore export expose express extend extract exude exult eye
face factor fade fail faint fake fall/fell/fallen falter fan fancy fare farm fascinate fashion fast
fasten fathom fatten fault favor favour fawn fax fear feast feature feed/fed feel/felt feign fell
fence fend ferment ferry fester fetch feud fib fiddle fidget field fight/fought figure file fill
film filter finance find/found fine finger finish fire fish fit fix fizz fizzle flag flail flake
flame flank flap flare flash flatten flatter flaunt flavor flavour flee/fled flex flick flicker
flinch fling/flung flip flirt flit float flock flog flood floor flop floss flounder flourish flout
flow flower fluff flush fluster flutter fly/flew/flown foam focus fog foil fold follow fool forage
forbid+/forbade/forbidden force ford forecast/forecast foresee/foresaw/foreseen forfeit forge
forget+/forgot/forgotten forgive/forgave/forgiven fork form format+ forsake/forsook/forsaken foster
foul found frame fray freak free freeze/froze/frozen freshen fret frighten frisk frolic front frost
froth
frown frustrate fry fudge fuel fulfill fumble fume function fund furl furnish fuse fuss
gag gain gallop gamble game gape garble garden gargle garnish gash gasp gather gauge gawk gaze gear
generate gesture get/got/gotten gift giggle gild give/gave/given glance glare glaze gleam glean
glide glimmer glimpse glint glisten glitter gloat gloss glow glue gnash gnaw goad gobble gore gorge
gossip gouge govern grab grace grade graduate graft grant graph grapple grasp grate graze grease
greet grieve grill grimace grin grind/ground grip gripe groan groom grope ground group grouse
grow/grew/grown growl grumble grunt guarantee guard guess guide gulp gurgle gush gust gut guzzle
hack haggle hail halt halve hammer hamper hand handle hang/hung/hanged happen harass harbor harbour
harden harm harness harp harvest hash hasten hatch hate haul haunt head heal heap hear/heard heat
heave heckle hedge heed heel help hem herald herd hesitate hew hide/hid/hidden highlight hijack hike
hinder hinge hint hire hiss hit/hit hitch hoard hoax hobble hoe hog hoist hold/held hole holler
hollow hone honk honor honour hook hoot hop hope host hound house hover howl huddle huff hug hum
humble hunch hunt hurl hurry hurt/hurt hurtle hush hustle
ice identify idle ignite ignore illustrate imagine imbue imitate immerse impact impair impart impede
impel+ implement implore imply import impose impress imprison improve improvise inch incite incline
include increase incur+ indent index indicate induce indulge infect infer+ infest inflate inflict
influence inform infuse inhabit inhale inherit inhibit inject injure ink inquire inscribe insert
insist inspect inspire install instruct insult insure intend interact interest interfere interpret
interrupt interview introduce intrude invade invent invert invest investigate invite invoice invoke
involve irk iron irritate isolate issue itch iterate
jab jabber jack jail jam jangle jar jeer jerk jest jet jig jiggle jilt jingle jinx jive jog join
joke jolt jostle jot journey joust judge juggle jumble jump justify jut
keel keep/kept key kick kid kidnap+ kill kindle kiss knead kneel/kneeled/knelt knit knock knot
know/knew/known
label labor labour lace lack ladle lag lament lance land lap lapse lash last latch lather laud laugh
launch launder lay/laid layer laze leach lead/led leaf leak lean leap/leaped/leapt
learn/learned/learnt lease leash leave/left lecture leer leg lend/lent lengthen lessen let/let
letter level lever levy liberate license lick lie/lied/lain lift light/lit/lighted lighten like
liken lilt limit limp line linger link lisp list listen litter live liven load loaf loan loathe lob
lobby locate lock lodge log loiter loll long look loom loop loosen loot lop lope lose/lost lounge
love lower lug lull lumber lump lunch lunge lurch lure lurk
magnify mail maim maintain make/made man manage mangle manifest manufacture map mar march mark
market maroon marry marvel mash mask mass massage master match mate matter mature maul mean/meant
meander measure meddle meet/met meld mellow melt memorize menace mend mention meow merge merit mesh
mesmerize
mess message mew migrate milk mill mime mimic mince mind mine mingle minimize mint mire mirror
mislead/misled miss mist mistake/mistook/mistaken misuse mix moan mob mock model modify moisten
moisturize mold molt monitor moo moor mop mope morph mosey motion motivate motor mould mount mourn
mouth move mow muck muddle muffle mug mull multiply mumble munch murder murmur muse muster mutate
mute mutter muzzle
nab nag nail name nap narrate narrow navigate near need needle negate neglect negotiate neigh nest
nestle net nibble nick nip nod nominate nose notch note notice notify nourish nudge numb number
nurse nurture nuzzle
obey object oblige obscure observe obsess obstruct obtain occupy occur+ offend offer ogle oil omit+
ooze open operate oppose oppress opt optimize orbit ordain order organise organize orient oust
outgrow/outgrew/outgrown outlast outlaw outline outlive outrun+/outran outwit+ overcome/overcame
overflow overhear/overheard overlap+ overlook override/overrode/overridden overrun+/overran
oversee/oversaw/overseen overtake/overtook/overtaken overturn overuse overwhelm
overwrite/overwrote/overwritten owe own
pace pacify pack package pad paddle page pain paint pair pale palm pamper pan panic pant paper
parade
parch pardon pare park parry parse part participate party pass paste pat patch patent patrol+ patter
pattern pause pave paw pawn pay/paid peak peal peck pedal peddle peek peel peep peer peg pelt pen
pepper perceive perch perfect perform perish perk permit+ perplex persist persuade peruse pester pet
phase phone photograph phrase pick pickle picnic picture piece pierce pile pilfer pilot pin pinch
pine ping
pioneer pipe pique pit pitch pity pivot place plague plait plan plane plant plaster plate play plead
please pleat pledge plod plop plot plough plow pluck plug plumb plummet plunder plunge ply poach
pocket point poise poison poke pole police polish poll pollute ponder pool pop populate pore port
portray pose position possess post postpone pot potter pounce pound pour pout powder power practice
practise praise prance pray preach precede predict preen prefer+ prepare prescribe present preserve
preside press presume pretend prevail prevent preview prey price prick prickle prime print prize
probe proceed process proclaim procure prod produce profess profit program+ progress prohibit
project prolong promise promote prompt pronounce prop propel+ propose prosper protect protest
prove/proved/proven provide provoke prowl prune pry publish pucker puff pull pulse pump pun punch
puncture punish punt purchase purge purify purr purse pursue push put/put putt puzzle
quack quaff quake qualify quarrel quarry quash quaver quell quench query quest question queue
quibble quicken quilt quip quit/quit quiver quote
race rack radiate raft rage raid rail rain raise rake rally ram ramble ramp range rank ransack
ransom rant rap rasp rate ration rattle ravage rave raze reach react read/read realise realize ream
reap reappear rear rearm rearrange reason reassure rebel+ reboot rebound rebuild/rebuilt rebuke
recall recap+ recede receive recite reckon reclaim recline recognise recognize recoil recommend
record recount recover recreate recruit recur+ recycle redden redeem redirect reduce reek reel
refer+ refill refine refit+ reflect reform refrain refresh refuel refund refuse refute regain regale
regard register regret+ regulate rehearse reign rein reinforce reissue reject rejoice rejoin relate
relax relay release relent relieve relish relive reload rely remain remake/remade remark remedy
remember remind reminisce remit+ remix remove rename render renew renounce rent reopen repair
repay/repaid repeal repeat repel+ repent replace replay reply report repose represent reproduce
request require reread/reread rerun+/reran rescue research resemble resent reserve reset+/reset
reside resign
resist resize resolve resort resound respect respond rest restart restore restrain restrict result
resume retain retell/retold retire retort retrace retract retreat retrieve retry return reunite
reuse rev revamp reveal revel revere reverse revert review revise revisit revive revoke revolt
revolve reward rewind/rewound rewire reword rework rewrite/rewrote/rewritten rhyme rid/rid riddle
ride/rode/ridden rifle rig right ring/rang/rung/ringed rinse riot rip ripen ripple rise/rose/risen
risk rival rivet roam roar roast rob rock roll romp roof roost root rope rot rotate round rouse rout
route rove row rub rue ruffle ruin rule rumble rummage run/ran rush rust rustle
sack sacrifice sadden saddle sag sail salt salute salvage sample sand sap satisfy saunter save savor
savour saw/sawed/sawn say/said scald scale scam scamper scan scar scare scatter scent schedule
scheme school scoff scold scoop scoot scorch score scorn scour scout scowl scramble scrap scrape
scratch scrawl scream screech screen screw scribble script scroll scrounge scrub scrunch scud scuff
scuffle scull sculpt scurry scuttle seal sear search season seat secure seduce see/saw/seen seed
seek/sought seem seep seethe seize select sell/sold send/sent sense sentence separate serve service
set/set settle sever sew/sewed/sewn shackle shade shadow shake/shook/shaken shame shape share
sharpen shatter shave shear shed/shed shell shelter shelve shield shift shimmer shine/shone/shined
ship shirk shiver shock shoo shoot/shot shop shorten shoulder shout shove shovel show/showed/shown
shower shred shriek shrink/shrank/shrunk shrivel shroud shrug shudder shuffle shun shunt shut/shut
side sidle sieve sift sigh sight sign signal signify silence simmer simplify simulate sin
sing/sang/sung sink/sank/sunk sip siphon sire sit/sat size sizzle skate sketch skew ski skid skim
skimp skin skip skirt skulk slacken slake slam slant slap slash slate slave slay/slew/slain sled
sleep/slept slice slide/slid slim sling/slung slink/slunk slip slit/slit slither slog slop slope
slosh slot slouch slow slug sluice slumber slump slur slurp smack smart smash smear smell smelt
smile smirk smite/smote/smitten smoke smooth smother smudge smuggle snack snag snake snap snare
snarl snatch sneak sneer sneeze sniff sniffle snip snipe snoop snooze snore snort snow snub snuff
snuggle soak soap soar sob sock soften soil solder solve soothe sort sound sour source
sow/sowed/sown space span spar spare spark sparkle spatter spawn speak/spoke/spoken spear specify
speed/sped/speeded
spell/spelled/spelt spend/spent spew spice spike spill/spilled/spilt spin/spun spiral
spit/spat splash splay splice splinter split/split splutter spoil/spoiled/spoilt sponge sponsor
spoof spook spool spoon sport spot spout sprain sprawl spray spread/spread spring/sprang/sprung
sprinkle sprint sprout spur spurn spurt sputter spy squabble squander square squash squat squawk
squeak squeal squeeze squelch squint squirm squirt squish stab stack staff stage stagger stain stake
stalk stall stammer stamp stand/stood staple star stare start startle starve stash state station
stave stay steady steal/stole/stolen steam steep steer stem step stew stick/stuck stiffen stifle
still stimulate sting/stung stink/stank/stunk stint stir stitch stock stoke stomp stone stoop stop
store storm stow straddle straighten strain strand strangle strap stray streak stream strengthen
stress stretch strew/strewed/strewn stride/strode strike/struck string/strung strip stripe
strive/strived/strove/striven
stroke stroll structure struggle strum strut stub stud study stuff stumble
stump stun stunt stutter style subdue subject submerge submit+ subside substitute subtract succeed
succumb suck sue suffer suffice sugar suggest suit sulk sum summarize summon sun sup supply support
suppose suppress surf surface surge surmise surpass surprise surrender surround survey survive
suspect suspend sustain swab swagger swallow swamp swap swarm swat sway swear/swore/sworn sweat
sweep/swept sweeten swell/swelled/swollen swerve swig swill swim/swam/swum swindle swing/swung swipe
swirl swish switch swivel swoon swoop sync
table tack tackle tag tail tailor taint take/took/taken talk tally tame tamp tamper tan tangle tap
tape taper tar target tarnish tarry task taste tattoo taunt tax taxi teach/taught team
tear/tore/torn tease tee teem teeter telephone tell/told temper tempt tend tense term terminate
terrify test testify tether text thank thatch thaw thicken thin think/thought thrash thread threaten
thresh thrill thrive throb throng throttle throw/threw/thrown thrum thrust/thrust thud thumb thump
thunder thwart tick tickle tidy tie tighten tile till tilt time tingle tinker tinkle tint tip tiptoe
tire title toast toddle toe toggle toil tolerate toll tone toot top topple torch torment toss total
tote totter touch tour tout tow tower toy trace track trade trail train tramp trample transfer+
transform translate transmit+ transport trap trash travel traverse trawl
tread/trod/trodden treasure treat trek tremble trend trick trickle trigger trill trim trip triple
triumph troll troop trot trouble trounce truck trudge trump trumpet truncate trundle truss trust try
tuck tug tumble tune tunnel turn tussle tutor twang tweak tweet twiddle twine twinkle twirl twist
twitch twitter type
unbolt uncoil uncork uncover uncurl underline undermine understand/understood
undertake/undertook/undertaken undress unearth unfold unfurl unhook unify unite unleash unload
unlock unmask unmoor unnerve unpack unplug+ unravel unroll unscrew unseal unseat untangle untie
unveil unwind/unwound unwrap+ unzip+ update upend upgrade uphold/upheld uplift upload uproot
upset+/upset urge use usher usurp utter
vacate vacuum validate value vanish varnish vary vault veer veil vend vent venture verge verify vest
vet vex vibrate vie view violate visit voice void volley volunteer vote vouch vow voyage
waddle wade waffle waft wag wage wager waggle wail wait waive wake/woke/woken waken walk wall wallop
wallow waltz wander wane want war warble ward warm warn warp warrant wash waste watch water wave
waver wax weaken wean wear/wore/worn weather weave/wove/woven/weaved wed wedge weed weep/wept weigh
weight welcome weld well wend wet whack wheel wheeze whet whimper whine whinny whip whir whirl whisk
whisper whistle whiten whittle whoop whoosh widen wield wiggle will wilt win/won wince winch
wind/wound/winded wing wink winnow wipe wire wish withdraw/withdrew/withdrawn wither
withhold/withheld witness wobble wonder woo word work worry worsen worship+ wound wow wrangle wrap
wreak wreck wrench wrest wrestle wriggle wring/wrung wrinkle write/wrote/written writhe wrong
yank yap yawn yearn yell yelp yield yodel yoke yowl
zap zigzag+ zip zone zoom
