# Each line is a family of words that rhyme. A word that's said in two ways is in two families.
cab crab dab drab grab jab lab nab scab slab tab
ace base bass brace case chase face grace lace mace pace place race space trace vase
back black clack crack hack jack knack lack pack quack rack sack shack slack smack snack stack tack track whack yak
act fact pact tact
add bad dad fad glad had lad mad pad plaid sad
aid blade braid fade glade grade jade laid made maid paid raid shade spade suede trade wade
calf giraffe graph half laugh staff
craft draft raft shaft
bag brag crag drag flag gag lag nag rag sag snag stag tag wag
age cage gauge page rage sage stage wage
ale bail bale fail frail gale hail jail kale mail male nail pail pale quail rail sail sale scale snail stale tail tale trail vale veil wail whale
brain cane chain crane drain gain grain lane main mane pain pane plain plane rain reign rein sane sprain stain strain train vain vane vein wane
faint paint quaint saint
air bare bear care chair dare fair fare flair flare glare hair hare lair mare pair pear prayer rare scare share snare spare square stair stare swear tear there wear where
ache bake brake break cake drake fake flake lake make quake rake sake shake snake stake steak take wake
all ball bawl brawl call crawl fall gall hall haul mall shawl small sprawl stall tall wall
chalk hawk squawk stalk talk walk
balm calm palm psalm
fault halt malt salt vault
am clam cram dam exam gram ham jam lamb ram scam slam swam tram yam
aim blame came claim fame flame frame game lame name same shame tame
camp champ clamp cramp damp lamp ramp stamp
ban bran can clan fan man pan plan ran scan span tan than van
chance dance glance lance prance stance trance
branch ranch
and band bland brand gland grand hand land sand stand strand
bang clang fang gang hang pang rang sang slang sprang
change range strange
bank blank clank crank drank flank plank prank rank sank tank thank yank
ant aunt chant grant pant plant rant slant
cap chap clap flap gap lap map nap rap sap scrap slap snap strap tap trap wrap zap
ape cape drape gape grape scrape shape tape
are bar car char far guitar jar scar spar star tar
arch march starch
bard card guard hard lard shard yard
barge charge large
ark bark dark lark mark park shark spark stark
alarm arm charm farm harm
barn darn yarn
carp harp sharp tarp
art cart chart dart heart mart part smart start tart
ash bash cash clash crash dash flash gash hash lash mash rash sash slash smash splash stash trash
ask bask cask flask mask task
clasp gasp grasp rasp
bass brass class gas glass grass lass mass pass
blast cast fast last mast past vast
baste haste paste taste waist waste
at bat cat chat fat flat gnat hat mat pat rat sat spat that vat
batch catch hatch latch match patch scratch snatch thatch
ate bait crate date eight fate freight gate grate great hate late mate plate rate skate slate state straight trait wait weight
bath math path wrath
brave cave crave gave grave pave rave save shave wave
caw claw draw flaw gnaw jaw law paw raw saw straw thaw
dawn drawn fawn lawn pawn prawn yawn
axe fax flax lax tax wax
bay clay day gray hay jay lay may pay play pray prey ray say sleigh spray stay stray sway they tray way weigh
blaze craze daze gaze glaze graze haze maize maze phase phrase praise raise
bee fee flea flee free glee key knee me pea plea sea see she ski spree tea three tree we
beach beech bleach breach each leech peach preach reach screech speech teach
bead bleed breed creed deed feed greed heed knead lead need plead read reed seed speed steed tweed weed
beef brief chief grief leaf reef sheaf thief
beak bleak cheek creak creek leak leek meek peak peek seek shriek sleek sneak speak squeak streak weak week
deal eel feel heal heel keel kneel meal peal peel real reel seal squeal steal steel teal veal wheel zeal
beam cream dream gleam scheme scream seam seem steam stream team theme
bean clean dean green jean keen lean mean queen scene screen seen sheen teen
beep cheap creep deep heap jeep keep leap peep reap seep sheep sleep steep sweep weep
beer cheer clear dear deer ear fear gear hear here mere near peer pier rear sear shear sheer smear spear sphere steer tear veer year
beard weird
breeze cheese ease freeze please seize sneeze squeeze tease these trapeze wheeze
cease crease fleece geese grease lease niece peace piece
beast east feast least priest yeast
beat beet bleat cheat eat feat feet fleet greet heat meat meet neat peat seat sheet sleet street suite sweet treat wheat
heath teeth wreath
eve grieve heave leave sleeve weave
check deck fleck neck peck speck tech trek wreck
bed bled bread dead dread fed fled head lead led read red said shed shred sled sped spread thread tread wed
edge hedge ledge pledge sledge wedge
chef clef deaf
cleft left theft
beg egg keg leg peg
bell carousel cell dell dwell fell gel hotel sell shell smell spell swell tell well yell
elf self shelf
held meld weld
field shield wield yield
elm helm realm
help kelp yelp
belt dealt felt knelt melt pelt
health stealth wealth
gem hem stem them
den glen hen men pen ten then when wren yen
bench clench drench quench trench wrench
dense fence sense tense
bend blend end friend lend mend send spend tend trend
bent cent dent lent meant rent scent sent spent tent vent went
crept kept slept swept wept
pep step
bless chess dress guess less mess press stress yes
flesh fresh mesh
best chest crest guest jest nest pest quest rest test vest west zest
bet debt fret get jet let met net pet set sweat threat vet wet yet
etch fetch sketch stretch
breath death
next text
blew blue brew chew clue crew dew do drew due few flew flu glue goo grew hue knew moo new shoe stew threw through to too true two view who you zoo canoe
bruise choose cruise fuse lose muse news ooze snooze
bib crib fib nib rib
dice ice lice mice nice price rice slice spice twice vice
brick chick click flick kick lick pick quick sick slick stick thick tick trick wick
bid did grid hid kid lid rid skid slid squid
bride cried dried glide guide hide pride ride side slide stride tide tried wide
bridge fridge ridge
cliff sniff stiff whiff
knife life strife wife
drift gift lift rift shift sift swift thrift
big dig fig jig pig rig sprig twig wig
bite bright byte fight flight fright height kite knight light might mite night quite right sight site slight spite tight white write
bike hike like pike spike strike
child mild wild
aisle file isle mile pile smile style tile while
milk silk
bill chill dill drill fill frill gill grill hill ill mill pill quill shrill sill skill spill still thrill till will
built guilt hilt kilt quilt silt stilt tilt wilt
brim dim grim gym him hymn limb rim skim slim swim trim whim
chime climb crime dime grime lime mime prime rhyme slime thyme time
blimp chimp limp shrimp
bin chin din fin gin grin in inn kin pin shin skin spin thin tin twin win violin
finch flinch inch pinch winch
bind blind find grind kind mind rind wind
brine dine fine line mine nine pine shine shrine sign spine twine vine whine wine
bring cling ding fling king ping ring sing sling spring sting string swing thing wing
cringe fringe hinge tinge
blink brink clink drink ink link mink pink rink shrink sink stink think wink zinc
flint glint hint lint mint print splint sprint squint tint
mince prince rinse since wince
chip clip dip drip flip grip hip lip nip rip ship sip skip slip snip strip tip trip whip zip
gripe pipe ripe stripe swipe type wipe
choir dire fire hire spire tire wire
bird blurred curd heard herd third word
curl girl pearl swirl twirl whirl
dirt flirt hurt shirt skirt squirt
birth earth mirth worth
birch church lurch perch search
dish fish swish wish
brisk disk risk whisk
crisp lisp wisp
bliss hiss kiss miss this
fist gist list mist twist wrist
bit fit flit grit hit kit knit lit mitt pit quit sit skit slit spit split wit
ditch hitch itch pitch rich stitch switch twitch which witch
dive drive five hive live thrive
give live sieve
fix mix six
prize rise size wise
fizz quiz whiz
buy by cry dry dye eye fly fry guy high lie my pie pry rye shy sigh sky sly spy thigh tie try why
coach poach roach
code load mode ode road rode toad
broke choke cloak croak folk joke oak poke smoke soak spoke stroke woke yoke yolk
bowl coal foal goal hole mole pole role roll scroll sole soul stole stroll toll troll vole whole
chrome comb dome foam gnome home loam roam
blown bone cone drone flown groan grown known loan lone moan own phone scone shown stone throne tone zone
boar bore chore core door drawer floor four more oar ore pour roar score shore snore soar sore store swore tore war wore
boast coast ghost host most post roast toast
boat coat float goat moat note oat quote throat tote vote wrote
blob bob cob job knob mob rob snob sob throb
globe lobe probe robe
block clock dock flock frock knock lock mock rock shock sock stock
cod nod odd plod pod prod rod sod squad
dodge lodge
cough off scoff trough
loft soft
bog clog cog dog fog frog hog jog log smog
boil coil foil oil soil spoil toil
coin join
joint point
choice voice
noise poise
bold cold fold gold hold mold old scold sold told
bolt colt jolt volt
con on swan
blond bond fond pond wand
along gong long prong song strong wrong
could good hood should stood wood would
brood crude feud food mood rude
hoof proof roof spoof
book brook cook crook hook look nook rook shook took
cool drool fool fuel mule pool rule school spool stool tool
bull full pull wool
bloom boom broom doom fume gloom groom loom plume room tomb zoom
balloon croon dune lagoon loon moon noon prune raccoon soon spoon swoon tune
coop droop group hoop loop scoop sloop soup stoop swoop troop
goose juice loose moose spruce truce
boot chute cute flute fruit hoot loot lute mute newt root route shoot suit toot
foot put soot
booth sleuth tooth truth youth
groove move prove
chop cop crop drop flop hop mop pop prop shop stop swap top
cope hope mope rope scope slope soap
board chord cord ford hoard lord sword ward
cork fork pork stork
dorm form storm swarm warm
born corn horn morn mourn scorn sworn thorn torn warn worn
porch scorch torch
coarse course force horse source
court fort port quart short snort sort sport wart
forth fourth north
chose close doze froze hose nose pose prose rose those
close dose gross
boss cross floss gloss loss moss sauce toss
cost frost lost
blot clot cot dot got hot jot knot lot not plot pot rot shot slot spot squat tot trot yacht
blotch notch watch
broth cloth moth sloth
bought brought caught fought ought sought taught thought
couch crouch ouch pouch slouch
cloud crowd loud proud shroud
bounce ounce pounce
bound found ground hound mound pound round sound wound
count fount mount
flour flower hour our power scour shower sour tower
blouse house louse mouse spouse
doubt drought out pout route scout shout snout spout sprout stout trout
mouth south
clove cove dove drove grove rove stove wove
above dove glove love shove
blow bow crow doe dough flow foe glow go grow hoe know low mow no row sew show slow snow so sow though throw toe tow woe
bough bow brow chow cow how now plow row sow vow wow
fowl growl howl owl prowl scowl
towel trowel vowel
brown clown crown down drown frown gown noun town
box fox ox pox
boy coy joy ploy soy toy
club cub grub hub rub scrub shrub snub stub sub tub
cube tube
clutch crutch hutch much such touch
buck chuck cluck duck luck muck pluck puck struck stuck truck tuck
blood bud dud flood mud spud stud thud
budge fudge grudge judge nudge sludge smudge trudge
bluff buff cuff fluff gruff huff puff rough scuff stuff tough
bug chug dug hug jug lug mug plug rug shrug slug smug snug tug
bulk hulk sulk
dull gull hull lull skull
gulp pulp
chum come crumb drum glum gum hum mum numb plum rum some strum sum thumb
bump clump dump grump hump jump lump plump pump slump stump thump
bun done fun none nun one pun run son spun stun sun ton won
brunch bunch crunch hunch lunch munch punch
clung flung hung lung rung sprung stung sung swung tongue young
lunge plunge sponge
bunk chunk dunk hunk junk monk shrunk skunk sunk trunk
blunt front grunt hunt punt stunt
cup pup up
blur fir fur her purr sir spur stir whir
curb herb verb
cure lure pure sure
surf turf
merge surge urge verge
clerk irk lurk perk quirk smirk work
firm germ squirm term worm
burn churn earn fern learn stern turn urn yearn
burp chirp slurp
curse nurse purse verse worse
burst first thirst worst
curve nerve serve swerve
bus fuss plus us
blush brush crush flush gush hush lush mush plush rush slush
bush push
dusk husk musk tusk
bust crust dust gust just must rust trust
but cut gut hut jut mutt nut rut shut strut
buzz does fuzz
squash wash
billow pillow willow
bellow cello fellow mellow yellow
bitten kitten mitten written
carrot parrot
bunny funny honey money sunny
berry cherry dairy fairy ferry hairy merry prairie very
cable fable label stable table
liver quiver river shiver sliver
kettle metal nettle petal settle
locket pocket rocket socket
cricket thicket ticket wicket
jacket packet racket
belly jelly smelly
candle handle sandal
battle cattle rattle
paddle saddle
fiddle middle riddle
cuddle huddle muddle puddle
bubble double rubble stubble trouble
crumble grumble humble mumble rumble stumble tumble
jingle mingle shingle single tingle
sprinkle twinkle wrinkle
bristle thistle whistle
drizzle fizzle sizzle
pickle sickle tickle trickle nickel
ladle cradle
noodle doodle poodle
feather heather leather weather
brother mother other
daughter water
butter clutter flutter gutter mutter shutter
better letter sweater
bitter glitter litter
batter chatter clatter matter platter scatter
otter potter
dinner thinner winner
splinter winter printer
plunder thunder under wonder
lumber number slumber
ember member
flipper slipper zipper
copper hopper
beaver fever weaver
clover over rover
sailor tailor trailer
baker maker shaker
hurry flurry worry
cider glider rider spider
glory story
chilly hilly lily silly
crazy daisy hazy lazy
poppy copy sloppy
guppy puppy
candy dandy handy sandy
alley rally valley
fountain mountain
lotion motion notion ocean potion
dragon wagon
arrow marrow narrow sparrow
follow hollow swallow
blister sister twister
habit rabbit
collar dollar scholar
mango tango
camel mammal
banner manner planner spanner
drummer plumber summer
drama llama
