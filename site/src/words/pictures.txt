# Each line is a picture, and then the words that it stands for in a dream.
☄️ comet
🌊 ocean sea wave surf tide flood
🪁 kite
🐺 wolf howl
🌳 willow tree oak elm beech birch bough branch grove
🏝️ island isle lagoon
🌌 aurora galaxy space sky night
🦄 unicorn
🍒 cherry
🌰 acorn nut
🪶 feather quill plume wing
🛖 igloo hut shack
🧜 mermaid
🍀 clover luck
🧙 wizard witch
🏔️ glacier peak mountain ridge tundra
🐦‍🔥 phoenix
🌴 hammock palm jungle
🌈 rainbow
🌿 fern herb sprig moss vine
🧊 iceberg ice cube freeze froze
🪷 lotus lily
🌷 tulip bloom bud
🚀 rocket
🌋 volcano
🌙 moon
⭐ star
✨ twinkle glitter gleam glint shine spark glow
🌑 dark
🌆 dusk eve town
🌅 dawn morn
🌍 earth globe
🪐 planet orbit
☀️ sun sunny noon day bright
☁️ cloud fog mist haze smog
🌧️ rain drizzle shower
⛈️ storm thunder
❄️ snow flake frost flurry cold chill winter
🌬️ wind breeze gale gust air blow blew
🔥 fire flame blaze burn heat hot ember flare
💧 drop drip dew water wet damp leak tear
⛺ tent
🏕️ camp
🏦 bank vault
💵 cash bill pay paid money dollar wage
🪙 coin cent dime nickel gold
👛 purse wallet
💼 case work job boss
💡 lamp light bulb
🕯️ candle wick wax
🔦 torch beam
🏮 lantern
🛏️ bed cot bunk sheet quilt pillow rest
💤 sleep nap doze snooze snore slumber dream
🛁 bath tub
🧼 soap wash scrub
🧹 broom sweep swept
🚪 door
🔑 key
🔒 lock
🏠 house home roof
🪑 chair seat stool
🛋️ couch sofa
⏰ clock time hour late tick
📖 book read page story tale
✏️ pencil pen write wrote draw
✉️ mail letter post note sent send
📞 phone call
🔔 bell chime ding
💍 ring wed
👑 crown king queen prince throne
🏰 castle fort tower moat
🗡️ sword blade
🛡️ shield guard
🪄 wand spell trick
👻 ghost
🐉 dragon
🧚 fairy pixie
🧝 elf
🎈 balloon
🎪 circus
🤡 clown
🎲 dice game
🧩 puzzle piece
♟️ chess pawn
🃏 card joke
⚽ ball kick goal
🎯 dart aim
🎿 ski
🛷 sled sleigh sledge
⛸️ skate rink
🥁 drum beat
🎺 horn
🎸 guitar strum
🎻 violin fiddle cello
🎹 piano
🎵 song tune sing sang hum
🎨 paint art
🎭 mask drama stage play
🎁 gift
📦 box crate pack
🗺️ map
🧭 north south east west
⚓ anchor dock port
⛵ boat sail yacht mast sloop
🚢 ship ferry barge
🛶 canoe paddle oar raft
🚗 car drive drove
🚌 bus
🚚 truck van
🚂 train rail track
🚲 bike ride
✈️ plane jet flight
🌉 bridge
🐱 cat kitten purr
🐶 dog pup puppy hound poodle
🐭 mouse mice
🐀 rat
🐰 rabbit bunny hare
🦊 fox
🐻 bear cub
🦌 deer doe fawn stag elk moose reindeer
🦁 lion mane roar
🐯 tiger
🐒 ape chimp
🦒 giraffe
🐫 camel hump
🦙 llama
🦦 otter
🦥 sloth
🦇 bat
🐴 horse mare foal colt mule
🐮 cow calf bull cattle moo ox
🐷 pig hog ham pork
🐑 sheep lamb ram wool fleece
🐐 goat
🐔 hen cluck
🐤 chick
🦆 duck quack
🦢 swan goose geese
🦉 owl hoot
🦅 eagle hawk
🕊️ dove peace
🦜 parrot
🐧 penguin
🦩 flamingo
🐸 frog toad croak
🐍 snake hiss
🐢 turtle
🐟 fish cod trout carp fin
🐳 whale
🦈 shark
🦭 seal walrus
🦀 crab claw
🦐 shrimp prawn
🦑 squid
🐚 shell
🦪 pearl clam
🐝 bee hive buzz wasp sting
🐜 ant
🐞 bug beetle
🦋 moth flutter
🐌 snail slug slow
🕸️ web spider
🪱 worm
🌹 rose thorn
🌼 daisy flower petal
🌱 seed sprout plant grow grass
🍃 leaf
🍁 maple fall
🌲 pine fir spruce cedar wood
🪵 log bark stump
🌾 wheat grain hay rye straw reed
🍎 apple fruit
🍐 pear
🍑 peach
🍇 grape
🍋 lemon
🍈 melon
🥭 mango
🥥 coconut
🍓 berry jam
🌽 corn maize
🥕 carrot
🌶️ spice pepper
🧂 salt
🍞 bread loaf toast crust dough
🍰 cake slice
🥧 pie tart
🍪 cookie crumb
🍬 candy sweet treat
🍯 honey
🧀 cheese
🥚 egg yolk
🍚 rice
🍲 soup stew broth pot
🥩 steak meat beef
🍕 pizza
🍵 tea
☕ cup mug coffee cocoa
🥛 milk
🍷 wine
🍺 beer ale
🥄 spoon
🍴 fork
🔪 knife
🍳 pan fry cook stove
🍽️ plate dish meal dine dinner
🎩 hat
🧢 cap
🧥 coat cloak jacket
👗 dress gown frock
👕 shirt
🧦 sock
👞 shoe
👢 boot
🧤 glove mitten mitt
🧣 scarf shawl
👔 tie
🧶 yarn knit
🧵 thread spool sew
📌 pin tack
🔨 hammer
🪓 axe chop
🪚 saw
🔧 wrench
🪝 hook
⛓️ chain link
🪢 knot rope
🧱 brick wall
🪨 rock stone
💎 gem ruby jade
🦴 bone
🦷 tooth teeth
👁️ eye see sight look
👂 ear hear
👃 nose
👄 mouth lip kiss
✋ hand
🦶 foot feet toe heel
🧠 brain mind think thought
❤️ heart love
🙂 face smile grin
🏁 race flag
