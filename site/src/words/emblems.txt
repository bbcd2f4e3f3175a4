# A word with no picture of its own borrows its category's.
💰 money
💼 work
🎒 school
🩹 ailments
🧍 the body
🏠 the house
🛋️ furniture
🍽️ the kitchen
🧹 chores
🧰 tools
👚 clothes
🧵 sewing
🛏️ bedtime
🧺 fruit
🥬 vegetables
🥐 the bakery
🍲 supper
🥤 drinks
🌿 herbs and spices
🌳 trees
🌸 flowers
🌲 the forest
🚜 the farm
🐦 birds
🐾 wild animals
🐾 pets
🐛 creepy crawlies
🐠 sea life
🏖️ the seaside
🏞️ fresh water
⛵ boats
🧳 travel
🏕️ camping
⛰️ landscapes
🌦️ the weather
⛄ winter
🌠 the night sky
🌟 light
🎨 colors
🪨 stones and metals
🎶 music
🔊 noises
🧸 toys and games
🏅 sports
🏰 fairy tales
⏳ time
🧮 numbers
🔷 shapes
💗 feelings
👪 people
🏘️ the town
💌 messages
🗯️ quarrels
🎭 the arts
👣 moving about
🏔️ polar lands
🌴 the tropics
🎪 the circus
📜 legends
