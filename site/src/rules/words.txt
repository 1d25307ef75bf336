the and to of a i in was he it
that you his for she is with had her on
as at said but they not be have my all
so him me we this from one there were by
are what up out no if or an when them
then do would will go can like into who their
could now been your little down very did some about
time see just know more came went back over man
old well how come get good day has our its
us got too only two way here than made make
away long off where any look once upon again before
after other first never think great big take say much
must new oh yes why let saw am put home
house head eyes hand night door took tell told right
still even shall should these those while might own men
boy girl thing want give gave find found last next
many most such each both life love help work year
name room face water mother father people around through thought
looked asked began heard knew left kept felt ran sat
met ate fell cried called going being always every under
until three four five six ten far near soon ever
yet may also same end use try ask keep feel
seem mean need call turn show hear play run move
live stay stop wait walk talk read open lost sure
fine dear poor young small large high full best bad
dark white black red blue green gold frog king queen
world place side part word mind heart voice light fire
sea sun moon star tree wood land road town bed
food son wife child friend lady sir dog cat bird
fish horse wolf bear fox mouse owl eat sleep sing
sit stand fall fly hold bring leave done gone seen
does says goes comes gets days years things words hands
feet hair arms eye air sky wind rain cold hot
warm hard fast true real kind glad happy sad afraid
alone ready enough quite rather almost money book story tale
game school table window garden castle prince witch giant dragon
magic forest river hill stood lay set sent held brought
turned wanted lived seemed opened walked tried became morning nothing
something few less half whole else late early today hour
week since along across behind above below among care hope
wish fear idea fact case point line kid baby car
job city area lot bit top body rest pay buy
sell send meet lose win cut hit die kill save
grow draw pull push pick carry watch start close deep
wide low tall short strong wild free rich wise nice
sweet dead clear easy safe quick slow soft loud floor
wall stone rock ground field grass leaf rose snow ice
ship boat box bag hat coat shoe ring key milk
bread cake tea egg meat soup wine apple cup pot
dish cook drink fed cow pig hen duck goat sheep
lion arm leg foot nose ear mouth neck tail wing
teeth lips skin bone blood smile laugh cry kiss song
dance dream won led wore rode flew drew grew threw
sang swam spoke broke woke wrote hung hid shot caught
bought taken given seven eight nine second third round front
past able please thank sorry hello maybe okay hey per
via power state group order number family person matter moment
minute reason answer letter paper music color sound better later
often using making coming saying doing having trying really inside
toward within though change follow become happen learn write speak
break build begin reach catch throw drive ride jump swim
climb plan form list note page news size type sort
term view cost deal rule law war art age act
fun team club park shop bank farm yard gate path
lake pond pool cave hole nest barn hall roof tower
chair glass knife spoon plate clock lamp bell rope stick
sword crown dress shirt boots cap bow brown gray pink
silver yellow bright heavy empty quiet angry tired hungry funny
pretty ugly brave proud fat thin tiny huge dry wet
cool fair calm busy sick ill mad odd shy bold
weak rude neat lazy add fit fix mix tie dig
hide seek miss pass wear wash fill drop lift pour
shut lock knock blow burn hurt bite feed hunt kick
beat lead lie lies lit dug paid laid sold built
spent meant shook stole drank north south east west earth
space beach shore coast wave sand dust mud smoke storm
cloud fog spring summer winter month noon dawn date birth
death truth peace luck joy pain hate pity shame uncle
aunt sister brother dad mom mama papa lord duke knight
maid hero fool thief guard crew mate boss guest woman
women girls boys kids sons birds trees dogs cats legs
ears stars books ways times lives eggs makes takes looks
knows wants needs gives runs sits eats sees lets puts
asks loves likes tells used liked loved moved died tied
saved named lied cared dared hated hoped raced faced waved
rat bee ant bat bug deer hare lamb crow swan
goose snake whale tiger toad worm crab seal mule salt
rice corn bean pie jam nut ham honey sugar fruit
pear plum peach lemon cream cheese butter oil gas iron
tin coal wool silk clay ink pen map bus van
train plane truck wheel cart bike gift coin cash bill
card sign mark test task step trip race ball toy
doll drum horn flag mask price piece level class court
force sense value issue model study trade human local major
total plant plain scene stage actor cast role plot joke
poem tune band film seat row ago nor whom whose
thus unto till none plus twice apart aside ahead alive
awake asleep fight shout count cover cross enter marry offer
raise serve share spend teach touch trust visit worry agree
allow check guess judge prove shake shine smell taste steal
sweep swing paint press edge base spot site unit item
rate risk loss sale tax fee bar gun aid aim
bet tip gap ghost fairy elf troll spell wand curse
beast angel devil pirate wizard puppet finger thumb knee chin
toe lip hip jaw rib fist palm nail heel brow
cheek chest beard paw fur claw beak hoof oak pine
elm ash fern moss weed seed root bush vine hay
log twig bark reed lily daisy thorn hut inn den
shed mill fort jail camp tent port dock deck mast
sail oar net hook raft bay tide bowl jar jug
mug pan lid tub fork oven sink soap bath desk
sofa rug mat mop broom brush comb belt boot sock
cape gown robe hood veil wig vest suit scarf glove
cloak lace bead gem pearl jewel hop skip spin roll
slip slide creep crawl march rush dash leap dive float
drift chase flee nod wink grin sigh sob weep wept
yell roar howl growl purr hiss buzz hum yawn snore
cough hug pat tap rub clap grab toss bend fold
wrap pack stir boil bake fry melt chop peel chew
sip lick beg owe lend earn rob cheat trick trap
warn obey pray vote join fail tend quit deny flat
bare pale pure rare raw ripe sour mild firm keen
vain vast evil holy wrong worse worst fresh clean dirty
sharp thick tight loose rough smart silly lucky noisy merry
jolly royal noble grand cruel blind deaf lame sore dull
dim damp grim sly icy tidy cozy bald slim tame
wary glum smug street church bridge market island valley desert
palace cellar attic porch stair fence hedge ditch dinner supper
lunch meal feast party snack toast roast steak bacon onion
salad candy berry grape melon flower rabbit monkey donkey spider
turtle kitten puppy pony calf bull ox ram ewe cub
pup ape hawk dove gull wren lark eagle robin moth
wasp flea snail slug eel cod carp trout shark clam
mole mice beer ale rum stew bun tart loaf pea
fig lime mint herb oat yam beef pork chip dip
gum bottle basket candle ladder mirror pillow pocket button needle
kettle bucket hammer arrow spear shield axe heat glow beam
ray flame spark flash steam frost mist dew hail gale
flood shade shadow soul mood fate fame glory honor pride
anger grief doubt faith mercy duty harm sin woe wit
mile inch pound ton pair dozen heap pile load lump
bunch crowd herd flock gang mob army navy sank rang
slid spun swung stuck swept slept crept bent lent tore
torn worn born sung sunk blew bled fled sings flies
cries tries falls walks talks plays stays keeps feels finds
holds means shows turns works hats cups pigs cows hens
rats bees ants bats nuts pies toys toes paws jaws
beds bags pots maps keys kings frogs ships boats shoes
wings bells rocks hills woods doors walls rooms games names
songs tears bones cakes beans ah ha hi ho eh
um ow lo ma pa boo moo baa wow yay
ouch oops hush alas ahoy meow woof oink hoot quack
croak bang boom pop zap pin peg rod rag pad
pit bin cot cog hub hem kit keg urn vat
wax web zoo zip jet cab cage cane cord chain
hose lane lawn ledge maze moat peak pier pole post
rail ramp reef sack slope tank tile tomb tray tube
vase wire bump dump pump jolt poke prod slap snap
stab stamp swap sway tear tilt trim trot tuck tug
wag wade wake wipe yank boast blame bless charm cheer
claim crack crash crush dare drag drip drown fade fetch
frown gasp gaze greet groan gulp heal lean limp loop
moan mend munch nap nip peck peep peer pinch plead
pose puff rake rise roam ruin scare scold sew shave
shove sniff soak soar sow spare spill spit split spoil
spy stare sting swear tease tempt thump wail weave weigh
wed ace ban bid bud cue cop dot due dye
ego era eve fan foe gin gut guy hog hue
ivy jab jig jog lab lad lag lap mow nag
nun ore pal pet pod pub pun rap rid rig
rim rip rot sag sap ski spa sum tab tag
tan tar tow vet vow yak yap acid arch atom
bait blob blur boar bolt bomb bond bore brag brew
brim bulb bulk bunk bury cell chap chat chef clan
clip clue coax code coil colt cone cope copy core
cork cove crib crop cube cuff cure curl cute dame
dart daze debt deed dent dial dice diet dine dirt
disk dome doom dose doze drab duel duet dune dusk
earl ease echo envy exam exit fake fang fare fawn
feat file flap flaw flip flop flow foam foil folk
fond foul fowl fret fuel fund fury fuss gain gear
germ glee glue goal golf gong grip grit grub gust
halt harp haul haze heir helm hike hint hire hive
hoop host hull hymn idle idol isle itch jade jazz
jest jury kelp kilt kite knit knob knot lack lair
lash lass lava leak leek lens liar limb link loan
loft lone loom loot lure lurk lute mail main male
mane mare mash menu mere mess mine mock monk mute
myth newt nook numb oath ogre omen ooze oval pace
pact pail pane pant pave pawn pest pint pipe plea
plow plug poet prey prop prow pulp rack rage raid
rank rash rear reel rein rely rent rind riot ruby
rung rust sage sake sane scar seam self sham shin
silt slab slam sled slot snip snug soda soil sole
solo soot span spur stag stem stub stun surf tack
taxi text thaw thud tick tint tire toil toll tone
tool tour trio tuba tuna turf tusk twin urge user
vale veal verb vile wage ward wart weld whim whip
wick wilt wisp yarn yelp yoke yolk zeal zero zest
zinc zone zoom adult alarm album alley amber ankle apron
armor awful badge baker banjo basin batch bench birch blade
blank blast blaze block bloom blush board bonus booth bound
brain brass brick bride brief broad brook broth bunny burst
cabin camel canal canoe cargo cause chalk cheap chess chick
chief chill choir cider cliff cloth clown coach coral couch
crane crate creek crime crumb crust curve daily dairy delay
diary dizzy dough draft drain drama dread drill dwarf eager
elbow elder enemy enjoy equal error event exact extra fable
faint false fancy fault favor ferry fever fifty final flour
flute focus forty frame fudge giddy globe gloom goods grace
grain grave gravy greed grill grove guide habit hairy handy
harsh haste hatch haunt hazel heron hobby hotel hound humor
hurry image ivory jelly juice label layer least limit linen
llama lodge loyal manor maple match mayor medal metal moose
motor mound muddy nasty nerve niece noise novel nurse ocean
olive opera organ otter owner panda panic paste patch pause
penny petal phone photo piano pilot pitch pizza plank plump
poppy pouch prize proof punch pupil purse quest quilt radio
range rapid raven reply rhyme rider ridge rival robot route
ruler rusty saint sauce scale scent score scout scrap screw
shape sheet shelf shell shift shiny shock sight skill skirt
skull skunk slice slime solid speed spice spine sport spray
squid stack staff stain stake stale stall steel steep stern
stiff stock stool store stove straw stuff stump style sunny
swamp swift syrup tasty theme timid title token tooth topic
torch towel track trail tread treat trial tribe troop trunk
tulip twist union upper upset usual verse video wagon waist
waltz waste weary weird wheat widow windy wreck wrist youth
zebra anchor animal autumn badger banana barrel battle beauty beetle
bishop breath breeze bubble carpet carrot cherry circle circus clever
coffee corner cotton cousin danger doctor engine escape famous farmer
fiddle fierce flight frozen gentle giggle goblin golden heaven helmet
honest hunter insect jacket jester jungle kitchen lonely lovely master
meadow middle muffin nature orange oyster parrot pebble pencil pepper
pickle picnic pigeon planet poison polite potato potion puddle purple
puzzle rescue ribbon riddle robber rocket saddle sailor secret simple
sleepy sneeze spirit sponge square stable statue stream string sudden
tailor temple throne ticket tomato tongue travel tunnel turkey turnip
velvet violin voyage walnut walrus weasel weather wicked willow wonder
wooden princess village captain chicken monster pumpkin treasure because another
between without children together
