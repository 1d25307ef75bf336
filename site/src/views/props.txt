👑 king kings crown royal throne
👸 queen princess
🤴 prince duke lord earl
🐸 frog frogs toad croak
🐺 wolf howl
🦉 owl hoot
🦊 fox
🐭 mouse mice
🐀 rat rats
🐻 bear cub
🐕 dog dogs pup puppy hound bark woof
🐈 cat cats kitten meow purr
🐦 bird birds wren lark robin
🐟 fish cod carp trout
🐎 horse pony mare colt mule
🐄 cow cows calf moo
🐂 ox bull
🐖 pig pigs hog oink
🐔 hen hens chicken
🦆 duck quack
🦢 swan
🐐 goat
🐑 sheep lamb ewe ram baa
🦁 lion roar
🐅 tiger
🐝 bee bees buzz
🐜 ant ants
🦇 bat bats
🐛 bug worm grub
🦌 deer stag
🐇 rabbit hare bunny
🐍 snake hiss
🐋 whale
🦀 crab
🦈 shark
🐌 snail slug
🐒 ape monkey
🐉 dragon
👻 ghost boo
👹 giant ogre troll beast monster
🧙 witch wizard
🧚 fairy elf
👨 man men sir dad father
👩 woman lady mom mama mother wife
👦 boy boys son lad kid
👧 girl girls maid lass
👶 baby
🦸 hero
🌙 moon night
🌞 sun day dawn
⭐ star stars wish
🔥 fire flame burn hot
🧊 ice cold
⛄ snow
☔ rain wet
🌊 sea wave ocean tide
🌍 world earth
🌳 tree trees oak elm
🌲 wood woods forest pine
🍂 leaf
🌹 rose
🪨 rock rocks stone
🗻 hill hills peak
🏰 castle palace fort tower
🏠 home house hut inn
🚪 door doors
🧱 wall walls brick
🛌 bed beds sleep nap
🪑 chair seat
🪔 lamp
🛁 bath tub
🧼 soap wash
🧹 broom mop
⛵ ship ships sail
🛶 boat boats canoe raft
🚗 car taxi cab
🚌 bus van
🚲 bike
🧭 map maps
💰 gold money cash coin rich
💍 ring
🔑 key keys
📦 box
👜 bag bags purse
🎁 gift
📖 book books story tale read
📄 page paper note
🔔 bell bells
⏰ clock time hour
🎲 game games dice
🎭 play plays act actor mask
🎵 song songs sing sang tune music
🥁 drum
🎩 hat hats
🧢 cap
🧥 coat
👢 boot boots
👞 shoe shoes
🧦 sock
🍰 cake cakes
🍵 tea cup cups mug
🍲 soup stew pot pots
🍳 cook pan fry
🍓 jam berry
🥧 pie pies tart
🥚 egg eggs
🍞 bread loaf toast bun
🥛 milk
🍖 meat ham food
🥜 nut nuts
🍎 apple
🍐 pear
🌽 corn
🧀 cheese
🍷 wine
🍺 beer ale
🥃 rum gin
💋 kiss lip lips
💖 love heart
👀 eye eyes look see
👂 ear ears hear
👃 nose
🦷 teeth tooth
🦵 leg legs knee
🦶 foot feet toe toes
💪 arm arms
🦴 bone bones
😢 cry cried sob weep sad tears
🥱 yawn tired
🏃 run ran
🚶 walk
