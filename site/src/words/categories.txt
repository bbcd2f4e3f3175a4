# Each line is a category, and then its words. A word may be in several.
money: bank bill bond cash cent check coin cost debt dime dollar fare fee fine fund gold lease loan money nickel pay pound price purse rent sale tax tip toll wage wallet
work: boss chart clerk crew desk file firm form hire job mail memo office planner printer shift speech staff task team trade wage work
school: book chalk class desk exam glue grade gym learn lesson math note page pen pencil quiz read school spell sum teach term test
ailments: ache blister bruise burn chill cold cough cramp fever flu itch pain rash scar sick sneeze sore sprain sting wheeze wound
the body: arm back belly bone brain brow cheek chest chin ear eye face foot hair hand head heart heel hip jaw knee leg lip lung mouth nail neck nose palm rib shin skin spine thumb toe tongue tooth wrist
the house: attic door drain floor gate gutter hall home house key lock pipe porch roof room shutter sill stair step tile wall window
furniture: bed bench bunk chair chest clock cot couch cradle crib desk drawer lamp mat rug seat shelf sofa stool table
the kitchen: bowl cup dish fork fridge glass grill jar jug kettle knife ladle lid mug oven pan plate pot sieve sink spoon stove tray whisk
chores: broom brush clean dust iron mend mess mop rinse scrub soap sponge stain sweep trash wash wipe
tools: axe bolt clamp drill file hammer hoe hook nail pick rake saw spade trowel wedge wrench
clothes: belt blouse boot cap cape cloak coat dress glove gown hat hood jacket kilt mitten robe sandal scarf shawl shirt shoe skirt slipper sock suit sweater tie veil vest
sewing: button cloth felt hem knit lace linen loom needle patch pin quilt seam sew silk spool stitch thread tweed velvet weave wool yarn
bedtime: bath bed blanket doze dream hush lull nap night pillow quilt rest sheet sleep slumber snooze snore story yawn
fruit: apple berry cherry date fig fruit grape lemon lime mango melon peach pear plum prune
vegetables: bean beet carrot corn kale leek onion pea pepper sprout spud squash yam
the bakery: bake baker bread bun cake candy cookie cream crumb crust dough flour fudge honey jam loaf pie roll scone tart toast yeast
supper: beef broth butter cheese dinner egg feast ham meal meat noodle pickle pizza pork rice roast salad sauce soup steak stew
drinks: ale beer brew cider cocoa coffee drink gin juice milk punch rum shake sip soda tea water wine
herbs and spices: basil clove dill ginger herb mace mint pepper sage salt spice thyme zest
trees: ash bark beech birch bough branch cedar elm fir leaf lime log maple oak palm pine root sap spruce stump tree trunk twig willow
flowers: bloom bud clover daisy flower heather iris lilac lily lotus orchid petal poppy rose stem thistle thorn tulip violet
the forest: acorn bush den fern glade glen grove hollow moss nest nettle nut shade shrub thicket trail vine wood
the farm: barn bull calf cattle colt coop cow crop farm field foal goat grain hay hen herd hog horse lamb mare mule ox pig plow ram seed sheep stable straw wheat
birds: bird chick crane crow dove duck eagle feather finch flamingo goose gull hawk hen jay lark loon nest owl parrot penguin quail robin rook sparrow stork swallow swan swift toucan wing wren
wild animals: ape bat bear beaver boar camel chimp cub deer doe elk fawn fox giraffe hare lion llama mink mole moose otter rabbit raccoon skunk sloth stag tiger vole wolf yak
pets: bone bunny cat collar dog fur guppy hound kitten leash mouse parrot paw pet poodle pup puppy purr rabbit rat tail vet
creepy crawlies: ant bee beetle bug cricket flea fly gnat grub hive mite moth roach slug snail spider tick wasp web worm
sea life: bass clam cod coral crab eel fin fish gill kelp pearl prawn ray reef seal shark shell shrimp sole sponge squid turtle whale
the seaside: bay beach cliff coast cove dune foam gull isle lagoon ocean pier sand sea shell shore surf tide wave
fresh water: brook creek dam ford fountain frog lake marsh moat newt pike pond pool puddle reed river spring stream toad trout well
boats: anchor barge boat bow canoe crew deck dock ferry fleet helm hull keel mast oar paddle port raft row sail sailor ship sloop stern yacht
travel: bike bus cab car cart drive flight fuel jeep jet lane map plane rail ride road route street ticket tire track train tram trip truck van wagon wheel
camping: camp cot fire flask hike knot lantern log map pack peg pole rope scout smoke tent torch trail
landscapes: bog canyon cave cliff crag dell desert field heath hill ledge meadow mound mountain peak plain prairie ridge slope vale valley
the weather: breeze cloud dew drizzle drought flood fog frost gale gust hail haze heat mist rain rainbow shower sleet snow storm sun thunder wind
winter: chill cold flake flurry freeze frost ice mitten rink scarf skate ski sled sleet sleigh slush snow thaw winter
the night sky: comet dark dusk earth galaxy moon night orbit planet rocket sky space star twinkle
light: beam blaze bulb candle ember fire flame flare flash glare gleam glint glitter glow lamp lantern light ray shine spark torch wick
colors: black blue brown cream gold gray green hue jade pink plum red rose tan teal tint violet white yellow
stones and metals: brass chalk clay coal copper flint gem gold iron jade lead metal nickel ore pearl rock ruby silver slate steel stone tin zinc
music: band bass beat bell cello chime choir chord clef drum fiddle flute gong guitar harp horn hum hymn lute note piano sing song tone tune violin
noises: bang beep boom buzz chirp clang click crash creak growl hiss hoot howl knock moo pop purr rattle ring roar rumble shout squeak thud tick whistle
toys and games: ball balloon block bubble card chess dice doll game hoop kite maze pawn play puzzle riddle rook slide swing top toy
sports: ball bat bowl box coach court cricket dart dive goal golf jog kick match net pitch puck race racket run score serve ski sport swim team
fairy tales: castle charm crown curse dragon elf fable fairy ghost giant gnome king knight potion prince quest queen spell sword throne tower troll wand wish witch
time: age clock date dawn day dusk eve hour late month morn night noon past soon spring summer time watch week winter year
numbers: eight five four half nine one pair seven six ten third three two zero
shapes: arch circle cone cube curve dome dot heart line loop oval ring round sphere square star wedge
feelings: bliss calm cheer doubt dread fear glee gloom grief guilt hope joy love mood peace pride rage shame stress woe wonder worry
people: aunt boy bride brother child dad daughter friend girl groom guest host kid mother mum niece sister son spouse twin wife
the town: alley bank bar bridge church club hotel inn lane mall market park school shop square store street tower town zoo
messages: call card chat code ink letter link mail news note phone ping post sign stamp text word write
quarrels: blame brawl clash fault feud fib fight fuss grudge huff lie rant scold snub spat sulk threat yell
the arts: art brush clay dance doodle drama draw film frame ink mask paint play poem rhyme scene sketch stage tango verse
moving about: climb crawl creep drift float fly glide hop jump leap march move prance roam run skip slide soar stroll trot wade walk
polar lands: aurora glacier iceberg igloo moose penguin reindeer seal sled tundra walrus
the tropics: coconut flamingo hammock island jungle mango orchid palm parrot toucan volcano
the circus: acrobat balloon carousel circus clown juggler popcorn stilt trapeze
legends: centaur dragon griffin mermaid myth phoenix pixie troll unicorn wizard
