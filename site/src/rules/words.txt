a abbey abbeys abbot abbots ablaze able aboard about above abroad absent absolute ace aces ache
ached aches aching acorn acorns acre acres across act acted acting actor actors acts acute add added
adding adds adept admire admired admires admiring ado adore adored adores adoring adult adults afoot
afraid aft after again against age aged ages agile aglow ago agree agreed agreeing agrees ah ahead
aid aided aiding aids aim aimed aiming aims air airs aisle aisles ajar alas album albums ale alert
ales alike alive all alley alleys allow allowed allowing allows almost aloft alone along aloof aloud
already also altar altars always am amaze amazed amazes amazing amber amen amid amidst among ample
amuse amused amuses amusing an ancient and anew angel angels anger angers angle angles angry animal
animals ankle ankles annoy annoyed annoying annoys anon another answer answered answers ant ants
anvil anvils anxious any anyone anything anyway anywhere apart ape apes apex apexes appear appeared
appears apple apples apron aprons apt arc arch arches arcs are area areas argue argued argues
arguing ark arks arm armies arms army arose around arrive arrived arrives arriving arrow arrows art
artist artists arts as ash ashes ashore ashy aside ask asked askew asking asks asleep at ate atom
atoms attack attacked attacks attic attics aunt aunts author authors autumn avid avoid avoided
avoiding avoids awake aware away awe awful awkward awoke awry ax axe axes axle axles azure

babies baby back bacon bad badge badger badgers badges badly bag bags bake baked baker bakers bakes
baking bald ball balls ban banana bananas band bands banjo banjos bank banks banned banner banners
banning banquet banquets bans bar bard bards bare barely bark barked barking barks barn barns baron
barons barrel barrels bars base bases basic basin basins bask basked basket baskets basking basks
bat bath bathe bathed bathes bathing baths bats battle battles bay bays bazaar bazaars be beach
beaches bead beads beak beaks beam beams bean beans bear beard beards bearing bears beast beasts
beat beating beats beauty became because beckon beckoned beckons become becomes becoming bed beds
bee beef been beer beers bees beetle beetles before beg began begged begging begin begins begs begun
behind being believe believed believes bell bellies bells belly belong belonged belongs beloved
below belt belts bench benches bend bending bends beneath bent berries berry beside best bet bets
better betting between beyond bid bidding bids big bigger bin bind binding binds bins bird birds
birth births bishop bishops bit bite bites biting bits bitter bizarre black blade blades blame
blamed blames blaming blanket blankets blaze blazed blazes blazing bleak bleed bleeding bleeds bless
blessed blesses blessing blew blind blink blinked blinking blinks bliss blizzard blob blobs block
blocks blood bloom bloomed blooming blooms blossom blossoms blot blots blotted blotting blow blowing
blows blue blunt blush blushed blushes blushing boar board boards boars boast boasted boasting
boasts boat boats bob bobbed bobbing bobs bodies body bog bogs boil boiled boiling boils bold boldly
bolt bolts bone bones bonus bonuses bony book books boot boots border borders bore born borrow
borrowed borrows boss bosses both bottle bottles bottom bottoms bough boughs bought bounce bounced
bounces bouncing bound bouquet bouquets bow bowed bowing bowl bowls bows box boxes boy boys brain
brains branch branches brass brave bread break breaking breaks breath breaths bred breeze breezes
breezy brew brewed brewing brews brick bricks bride brides bridge bridges brief bright bring
bringing brings brisk broad broke broken bronze brook brooks broom brooms brother brothers brown
brush brushed brushes brushing bubble bubbles bucket buckets bud buds bug bugs build building builds
built bulb bulbs bull bulls bump bumped bumping bumps bun bunch bunches bunnies bunny buns buried
buries burn burned burning burns burnt burst bursting bursts bury burying bus buses bush bushes busy
but butter butters button buttons buy buying buys buzz buzzed buzzes buzzing by

cab cabin cabins cabs cage cages cake cakes calf call called calling calls calm calmed calming
calmly calms came camel camels camera cameras camp camped camping camps can candies candle candles
candy cane canes cannot cap cape capes capital capitals caps car card cards care cared careful cares
caring carpet carpets carried carries carrot carrots carry carrying cars cart carts carve carved
carves carving case cases cast casting castle castles casts cat catch catches catching catnip cats
caught cause causes cave caves cell cellar cellars cells certain chain chains chair chairs chalk
chance chances change changed changes changing chant chants chaos chapel chapels chapter chapters
charm charmed charming charms chase chased chases chasing chat chats chatted chatting cheap check
checked checking checks cheek cheeks cheer cheered cheering cheers cheese cheeses chef chefs
cherries cherry chess chest chests chew chewed chewing chews chick chicken chickens chicks chief
child children chilly chime chimed chimes chiming chin chins chip chips chirp chirped chirping
chirps choice choices choir choirs choose chooses choosing chop chopped chopping chops chose chosen
church churches circle circles cities city civil clad claim claimed claiming claims clam clams clan
clans clap clapped clapping claps class classes claw claws clay clean cleaned cleaning cleans clear
cleared clearing clears clerk clerks clever cliff cliffs climb climbed climbing climbs cling
clinging clings cloak cloaks clock clocks close closed closes closing cloth cloths cloud clouds
cloudy clover clovers clown clowns club clubs clue clues clumsy clung coal coals coast coasts coat
coats coax coaxed coaxes coaxing cocoa cod code codes coffee coil coiled coiling coils coin coins
cold color colors comb combs come comes comet comets coming complex cone cones conquer conquers cook
cooked cooking cooks cool cooled cooling cools copied copies copper copy copying cord cords cork
corks corn corner corners corns cost costing costs cosy cot cots cottage cottages cotton couch
couches could count counted counting country counts courage course courses court courts cousin
cousins cover covered covering covers cow cows coy cozy crab crabs crack cracked cracking cracks
cradle cradles craft crafts crane cranes crash crashed crashes crashing crawl crawled crawling
crawls crazy cream creams create created creates creating creek creeks creep creeping creeps crept
crew crews cried cries crime crimes crimson crisp crop crops cross crossed crosses crossing crow
crowd crowds crown crowns crows cruel crumb crumbs crust crusts cry crying cub cube cubes cubs
cuddle cuddled cuddles cuddling cup cups cure cured cures curing curious curl curled curling curls
curly curse cursed curses cursing cushion cushions cut cute cuts cutting

dab dabbed dabbing dabs dad dads daily daisies daisy dame dames damp dance danced dances dancing
danger dangers dare dared dares daring dark darkness dash dashed dashes dashing date dates dawn
dawns day daylight days daze dazed dazes dazing dazzle dazzled dazzles dazzling dead deaf deal
dealing deals dealt dear decide decided decides deciding deck decks deed deeds deep deer deft delay
delayed delaying delays demon demons den denied denies dens dense deny denying desert deserts desire
desired desires desiring desk desks devil devils dew dewy diaries diary did die died dies diet diets
dig digging digs dim dimmed dimming dims dine dined dines dining dinner dinners dip dipped dipping
dips dire dirt dirty dish dishes distant ditch ditches dive dived dives divine diving dizzy do dock
docks doctor doctors doe does dog dogs doing doll dolls dome domes done donkey donkeys door doors
dot dots dotted dotting doubt doubted doubting doubts dove doves down doze dozed dozen dozens dozes
dozing drab drag dragged dragging dragon dragons drags drank draw drawing drawn draws dream dreamed
dreaming dreams dress dresses drew dried drift drifted drifting drifts drink drinking drinks drip
dripped dripping drips drive drives driving drizzle drizzled drizzles drop dropped dropping drops
drove drowsy drum drums dry duck ducks due dug duke dukes dull dune dunes during dusk dust dusted
dusting dusts dusty duties duty dwell dwelling dwells dwelt dye dyed dyeing dyes dying

each eager eagle eagles ear early earn earned earning earns ears earth ease eased eases easily
easing east easy eat eaten eating eats ebony echo echoed echoes echoing edge edges edgy edit edited
editing edits eel eels eerie egg eggs ego eight eighty either elbow elbows elder elephant eleven elf
elixir elixirs elk elks elm elms eloquent else elves ember embers empty emu emus end ended ending
ends enemies enemy engine engines enjoy enjoyed enjoying enjoys enough enter entered entering enters
entire envy equal equinox equip equipped equips era eras erase erased erases erasing ere err error
errors escape escaped escapes escaping eternal eve even evening evenings event events ever every
everyone eves evil exact exactly exam example examples exams excel exceled exceling excels except
excite excited excites exciting excuse excused excuses excusing exile exiled exiles exiling exist
existed existing exists exit exited exiting exits exotic expect expected expects explain explains
explore explored explores extra eye eyes

fable fables face faces fact facts fade faded fades fading fail failed failing fails faint fair
fairies fairy faith faithful falcon falcons fall fallen falling falls false fame families family
famous fan fancy fans far farm farmer farmers farms fast fat fate fates father fathers fats fault
faults fear feared fearing fears feast feasts feather feathers fed fee feed feeding feeds feel
feeling feels fees feet feline fell felt fence fences fern ferns ferries ferry fetch fetched fetches
fetching fever fevers few fez fiddle fiddles field fields fierce fiery fifth fifty fig fight
fighting fights figs file filed files filing fill filled filling fills film films fin final finally
finch finches find finding finds fine finger fingers finish finished finishes fins fire fires firm
first fish fished fishes fishing fist fists fit fits fitted fitting five fix fixed fixes fixing fizz
fizzed fizzes fizzing fjord fjords flag flags flame flames flap flapped flapping flaps flash flashed
flashes flashing flask flasks flat flats flea fleas fled flee fleeing flees fleet fleets flesh flew
flex flexed flexes flexing flies fling flinging flings flip flipped flipping flips float floated
floating floats flock flocks flood floods floor floors flop flopped flopping flops flour flow flowed
flower flowers flowing flown flows fluffy flung flute flutes fly flying foam foams foe foes fog fogs
fold folded folding folds folio folios folk folks follow followed follows fond font fonts food foods
fool fools foot for force forced forces forcing forest forests forever forget forgets forgive
forgives fork forks form formed forming forms fort forth forts forty fought foul found four fourth
fox foxes foxy frail frame frames free freed freedom freeing frees freeze freezes freezing frenzy
frequent fresh friar friars fried friend friendly friends fries fro frog frogs from front fronts
frost frown frowned frowning frowns froze frozen fruit fruits fry frying full fun funny fur furry
furs further fury fuss fussed fusses fussing fuzz fuzzy

gain gained gaining gains gale gales game games gap gaps garden gardens gas gases gate gates gather
gathered gathers gave gaze gazed gazelle gazelles gazes gazing geese gem gems general gentle gently
get gets getting ghost ghosts giant giddy gift gifts gild gilded gilding gilds gilt girl girls give
given gives giving glad gladly glance glanced glances glancing glare glared glares glaring glass
glasses glaze glazed glazes glazing gleam gleamed gleaming gleams glee glen glens glide glided
glides gliding globe globes gloomy glory glove gloves glow glowed glowing glows glum gnaw gnawed
gnawing gnaws go goal goals goat goats goblet goblets goblin goblins god gods goes going gold golden
golf gone good goose got gown gowns grab grabbed grabbing grabs grace graceful graces grain grains
grand grape grapes grass grateful grave graves gray graze grazed grazes grazing great greedy green
greet greeted greeting greets grew grey grief grim grin grinned grinning grins grip gripped gripping
grips groan groaned groaning groans groom groomed grooming grooms ground grounds group groups grove
groves grow growing growl growled growling growls grown grows grumpy guard guarded guarding guards
guess guessed guesses guessing guest guests guide guided guides guiding guilty gull gulls gum gums
gust gusts guy guys

ha habit habits had hail hailed hailing hails hair hairs hairy half hall halls halo halos halt
halted halting halts ham hammer hammers hams hand hands handy hang hanging hangs happen happened
happens happy hard hardly hare hares harm harmed harming harms harp harps harsh has haste hasty hat
hate hated hates hath hating hats haunt haunted haunting haunts have having hawk hawks hay haze
hazel hazels hazes hazy he head heads heal healed healing heals health healthy heap heaps hear
hearing hears heart hearth hearths hearts heat heated heating heats heaven heavens heavy hedge
hedges heel heels held help helped helpful helping helps hen hence hens her herb herbs herd herds
hero heron herons hers herself hex hexed hexes hexing hi hid hidden hide hides hiding high higher
hill hills him himself hint hints hip hips hire hired hires hiring his hiss hissed hisses hissing
history hit hits hitting hive hives hoax hoaxed hoaxes hoaxing hog hogs hold holding holds hole
holes holiday hollow holy home homes honest honey hood hoods hook hooks hop hope hoped hopes hoping
hopped hopping hops horizon horizons horn horns horse horses host hosts hot hotel hotels hound
hounds hour hours house houses how however howl howled howling howls hue hues hug huge hugged
hugging hugs hum human humans humble hummed humming hums hundred hung hunger hungry hunt hunted
hunting hunts hurried hurries hurry hurrying hurt hurting hurts hush hushed hushes hushing hut huts
hymn hymns

i ice ices icon icons icy idea ideal ideas idle idly idol idols if ignore ignored ignores ignoring
ill image images imp imps in inch inches indeed ink inkwell inkwells inky inn inner innocent inns
insect insects inside instead intend intended intends into invite invited invites inviting ire iris
irises iron irons is island islands isle isles it itch itched itches itching item items its itself
ivory ivy

jab jabbed jabbing jabs jackal jackals jacket jackets jail jails jam jams jar jars jaw jaws jay jays
jazz jealous jellies jelly jest jested jester jesters jesting jests jet jets jewel jewels jig jigs
jinx jinxed jinxes jinxing job jobs jog jogged jogging jogs join joined joining joins joke joked
jokes joking jolly jolt jolted jolting jolts jot jots jotted jotting journey journeys joust jousted
jousting jousts jovial joy joyful joyous joys judge judged judges judging jug juggle juggled juggles
juggling jugs juice juices juicy jump jumped jumping jumps jumpy jungle jungles juries jury just
justice

keen keep keeping keeps keg kegs kept kettle kettles key keys kick kicked kicking kicks kid kids
kill killed killing kills kiln kilns kin kind kindly kinds king kingdom kingdoms kings kiss kissed
kisses kissing kit kitchen kitchens kite kites kits kitten kittens kitties kitty knead kneaded
kneading kneads knee kneel kneeling kneels knees knelt knew knife knight knights knit knits knitted
knitting knives knob knobs knock knocked knocking knocks knot knots know knowing known knows

label labels lace laces lack lad ladder ladders ladies lads lady laid lair lairs lake lakes lamb
lambs lamp lamps lance lances land landed landing lands lane lanes lantern lanterns lap laps large
larger lark larks last lasted lasting lasts late lately later laugh laughed laughing laughs law lawn
lawns laws lay laying lays lazily lazy lead leading leads leaf lean leaned leaning leans leap leaped
leaping leaps learn learned learning learns least leave leaves leaving led leek leeks left leg
legend legends legs lemon lemons lend lending lends lent less lesson lessons lest let lets letter
letters letting lettuce level levels library lick licked licking licks lid lids lie lied lies life
lift lifted lifting lifts light lighting lights like liked likely likes liking lilies lily limb
limbs lime limes line linen linens lines link linked linking links lion lions lip lips liquid list
listed listen listened listens listing lists lit little live lived lively lives living lizard
lizards lo load loaded loading loads loaf loaves lock locked locking locks log logs lone lonely long
longer look looked looking looks loom loomed looming looms loop looped looping loops loose lord
lords lose loses losing loss losses lost lot lots loud loudly love loved lovely loves loving low
lower loyal luck lucky lunar lunch lunches lurk lurked lurking lurks lush lute lutes lying lynx
lynxes lyre lyres

mad made magic magical maid maids mail mailed mailing mails majestic major make makes making man
manner manners manor manors many map maple maples maps march marched marches marching mare mares
margin margins mark marked market markets marking marks married marries marry marrying mask masks
mast master masters masts mat match matched matches matching mate mates mats matter mattered matters
may maybe maze mazes me meadow meadows meal meals mean meaning means meant meat meats medal medals
medieval meek meet meeting meets mellow melon melons melt melted melting melts member members
memories memory men mend mended mending mends menu menus meow meowed meowing meows mercy mere merely
merry mess messes messy met metal metals mew mice mid middle midnight might mighty mild mile miles
milk milked milking milks milky mill mills mind minded minding minds mine minor mint mints minute
minutes mirror mirrors mirth mischief miss missed misses missing mist mists misty mix mixed mixes
mixing moan moaned moaning moans moat moats model models modern modest moist mole moles moment
moments money monk monkey monkeys monks monster monsters month months mood moods moon moons moor
moors mop mopped mopping mops moral more morning mornings moss mosses mossy most mostly moth mother
mothers moths mountain mouse mouth mouths move moved moves moving much mud muddy mug mugs mule mules
munch munched munches munching muse muses music must mute muzzle muzzles my myself mystery myth
myths

nag nagged nagging nags nail nails name named names naming nap napped napping naps narrow nation
nations nature naughty nay near nearby nearly neat neatly neck necks need needed needing needle
needles needs neither nerve nerves nervous nest nests net nets never new newly news newt newts next
nib nibble nibbled nibbles nibbling nibs nice nigh night nights nimble nine ninety ninth nip nipped
nipping nips no noble nobody nod nodded nodding nods noise noises noisy none nook nooks noon nor
normal north nose noses nosy not note noted notes nothing notice noticed notices noticing noting
novel novels now nowhere nozzle nozzles nudge nudged nudges nudging number numbers nun nuns nurse
nurses nut nuts nuzzle nuzzled nuzzles nuzzling

o oak oaks oar oars oat oath oaths oats obey obeyed obeying obeys object objects ocean oceans odd
oddly ode odes of off offer offered offering offers office offices oft often ogre ogres oh oil oils
oily okay old older olive olives omen omens on once one ones onion onions only onto onyx oops ooze
oozed oozes oozing opaque open opened opening opens or orange oranges orb orbs orchard orchards
order ordered ordering orders organ organs other others otter otters ouch ought our out outer
outside oven ovens over owe owed owes owing owl owls own owned owner owners owning owns ox oxen
oxygen

pace paced paces pacing pack packed packing packs pad padded padding pads page pages paid pail pails
pain pains paint painted painting paints pair pairs pal palace palaces pale palm palms pals pan pans
pantries pantry paper papers parent parents park parks parrot parrots part parties parts party pass
passed passes passing past pat path paths patient pats patted patting pause paused pauses pausing
paw pawed pawing paws pay paying pays pea peace peaceful peach peaches pear pearl pearls pears peas
pebble pebbles peek peeked peeking peeks peel peeled peeling peels peep peeped peeping peeps peer
peered peering peers peg pegs pen pencil pencils pennies penny pens people pepper peppers per perch
perched perches perching perfect perhaps person persons pet pets petted petting phone phones piano
pianos pick picked picking picks picture pictures pie piece pieces pies pig pigeon pigeons pigs pile
piles pillow pillows pin pine pines pink pins pipe pipes pirate pirates pit pits pity pixie pixies
pizza pizzas place placed places placing plain plan plane planes planet planets planned planning
plans plant planted planting plants plate plates play played playful playing plays please pleased
pleases pleasing plenty plod plodded plodding plods plot plots pluck plucked plucking plucks plum
plump plums pocket pockets pod pods poem poems poet poets point pointed pointing points poke poked
pokes poking pole poles polite pond ponder pondered ponders ponds ponies pony pool pools poor pop
pope popes popped poppies popping poppy pops porch porches pork port ports posh possible post posted
posting posts pot pots pouch pouches pounce pounced pounces pouncing pound pounds pour poured
pouring pours power powers praise praised praises praising pray prayed prayer prayers praying prays
precious press pressed presses pressing pretty prey price prices pride priest priests prince princes
print printed printing prints prior prize prizes probably problem problems promise promised promises
proof proper proud prove proved proves proving prowl prowled prowling prowls psalm psalms public
puddle puddles pull pulled pulling pulls pup pupil pupils puppies puppy pups pure purple purr purred
purring purrs purse purses push pushed pushes pushing put puts putting puzzle puzzles

quack quacked quacking quacks quaff quaffed quaffing quaffs quail quails quaint quake quaked quakes
quaking quarrel quarrels quart quarter quarters quarts quartz quay quays queasy queen queens quell
quelled quelling quells quench quenched quenches queries query quest question quests queue queues
quick quickly quiet quietly quill quills quilt quilts quince quinces quip quips quire quires quirk
quirks quirky quit quite quits quitting quiver quivers quiz quizzes quote quoted quotes quoth
quoting

rabbit rabbits race raced races racing raft rafts rag rage raged rages raging rags rail rails rain
rained raining rains rainy raise raised raises raising rake raked rakes raking ram rams ran rang
rapid rare rarely rat rather rats raven ravens raw ray rays reach reached reaches reaching read
reader readers reading reads ready real really realm realms reason reasons red reed reeds reef reefs
regal relax relaxed relaxes relaxing remain remained remains remember rent rented renting rents
repeat repeated repeats replied replies reply replying require required requires rescue rescued
rescues rescuing rest rested resting rests return returned returns rhyme rhymes rib ribbon ribbons
ribs rice rich riddle riddles ride rides riding right rim rims ring ringing rings rip ripe ripped
ripping rips rise risen rises rising risk risked risking risks river rivers road roads roam roamed
roaming roams roar roared roaring roars roast roasted roasting roasts rob robbed robbing robe robes
robin robins robs rock rocks rocky rod rode rods roll rolled rolling rolls roof roofs rook rooks
room rooms root roots rope ropes rose roses rosy rot rots rotted rotting rough round row rows royal
rub rubbed rubbing rubies rubs ruby rude rug rugs ruin ruined ruining ruins rule ruled rules ruling
run rune runes running runs rush rushed rushes rushing rusty rye

sack sacks sacred sad saddle saddles sadly safe safely sag saga sagas sage sages sagged sagging sags
said sail sailed sailing sailor sailors sails saint saints salad salads salmon salt salty same sand
sands sandy sane sang sank sat sauce saucer saucers sauces save saved saves saving saw say saying
says scale scales scare scared scares scaring scarlet scene scenes scent scents school schools scold
scolded scolding scolds score scores scratch scream screamed screams scribe scribes script scripts
scroll scrolls sea seal seals search searched searches seas season seasons seat seats second seconds
secret secrets see seed seeds seeing seek seeking seeks seem seemed seeming seems seen sees seize
seized seizes seizing seldom self sell selling sells send sending sends sense senses sent serious
servant servants serve served serves serving set sets setting settle settled settles settling seven
several sew sewn shade shades shadow shadows shady shake shakes shaking shall shame shape shapes
share shared shares sharing sharp she shed shedding sheds sheep sheer sheet sheets shelf shell
shells shield shields shift shifted shifting shifts shine shines shining shiny ship ships shirt
shirts shod shoe shoes shone shook shoot shooting shoots shop shops shore shores short shot shout
shouted shouting shouts show showed showing shown shows shrine shrines shut shuts shutting shy side
sides sigh sighed sighing sighs sight sights sign signed signing signs silence silent silk silks
silky silly silver simple simply sin since sing singing sings sink sinking sinks sins sip sipped
sipping sips sir sirs sister sisters sit sits sitting six sixth sixty size sizes sketch sketched
sketches skies skill skills skin skins skip skipped skipping skips skirt skirts skull skulls sky
slam slammed slamming slams slap slapped slapping slaps sleek sleep sleeping sleeps sleepy sleeve
sleeves slept slid slide slides sliding slim slip slipped slipping slips slope slopes slow slowed
slowing slowly slows sly small smart smear smeared smearing smears smell smelled smelling smells
smile smiled smiles smiling smoke smoked smokes smoking smooth smudge smudged smudges smudging smug
snack snacks snail snails snake snakes snap snapped snapping snaps sneak sneaked sneaking sneaks
sneeze sneezed sneezes sneezing sniff sniffed sniffing sniffs snooze snoozed snoozes snoozing snore
snored snores snoring snow snowed snowing snows snowy snug so soak soaked soaking soaks soar soared
soaring soars sob sobbed sobbing sobs sock socks sofa sofas soft softly soggy soil soils solar sold
sole solemn solid solve solved solves solving some someone son song songs sonnet sonnets sons soon
soot sore sorrow sorrows sorry sort sorted sorting sorts soul souls sound sounded sounding sounds
soup soups sour south sow sowing sows space spaces spade spades spare spared spares sparing spark
sparks sparrow sparrows speak speaking speaks spear spears special speed speeds spell spelled
spelling spells spend spending spends spent sphinx sphinxes spice spices spicy spider spiders spied
spies spill spilled spilling spills spilt spin spinning spins spire spires spirit spirits splash
splashed splashes splendid split splits spoil spoiled spoiling spoils spoke spoken spoon spoons
sport sports spot spots spotted spotting sprang spring springs spun spy spying square squares squash
squashed squashes squat squats squatted squawk squawked squawks squeak squeaked squeaks squeeze
squeezed squeezes squid squids squint squinted squints squire squires squirrel stable stables staff
staffs stag stage stages stags stain stained staining stains stair stairs stale stalk stalked
stalking stalks stamp stamped stamping stamps stand standing stands star stare stared stares staring
stars start started starting starts state states stay stayed staying stays steady steak steaks steal
stealing steals steam steams steel steels steep stem stems step stepped stepping steps stern stew
stews stick sticking sticks sticky stiff still sting stinging stings stir stirred stirring stirs
stole stolen stone stones stood stool stools stop stopped stopping stops store stored stores stories
storing storm storms stormy story stout stove stoves straight strange straw straws stray strayed
straying strays stream streams street streets stretch strike strikes striking string strings stripe
stripes stroke stroked strokes stroking strong struck stuck studied studies study studying subtle
such sudden suddenly sugar suit suits sum summer summers sums sun sung sunk sunlight sunny suns
sunshine super supper suppers suppose supposed supposes sure surely surprise swam swan swans sway
swayed swaying sways swear swearing swears sweep sweeping sweeps sweet swept swift swim swimming
swims swing swinging swings sword swords swore swung system systems

tab tabbies tabby table tables tabs tag tags tail tails take taken takes taking tale tales talk
talked talking talks tall tame tamed tames taming tap tapped tapping taps task tasks taste tasted
tastes tasting tasty taught tavern taverns tax taxes taxi taxis tea teach teacher teachers teaches
teaching team teams tear tearing tears teas tease teased teases teasing teeth tell telling tells
temple temples ten tender tent tenth tents term terms test tested testing tests text texts than
thank thanked thanking thanks that the thee their them then there these they thick thief thin thine
thing things think thinking thinks third thirsty thirty this thorn thorns those thou though thought
thousand thread threads three threw thrice throat throats throne thrones through throw throwing
thrown throws thumb thumbs thunder thus thy tick ticked ticket tickets ticking tickle tickled
tickles tickling ticks tide tides tidy tie tied ties tiger tigers tight tile tiles time times timid
tin tins tiny tip tipped tipping tips tired title titles to toad toads toast toasts today toe toes
together toil toiled toiling toils told tomb tombs tomorrow ton tone tones tongue tongues tonight
tons too took tool tools tooth top topaz tops torch torches tore torn toss tossed tosses tossing
total touch touched touches touching tough toward towel towels tower towers town towns toy toys
trace traced traces tracing track tracks trade traded trades trading trail trails train trained
training trains tranquil trap trapped trapping traps tray trays tread treading treads treasure treat
treated treating treats tree trees trial trials tribe tribes trick tricks tried tries trim trimmed
trimming trims trip trips trod troll trolls trot trots trotted trotting trouble troubles trout truck
trucks true truly trumpet trumpets trunk trunks trust trusted trusting trusts truth try trying tub
tube tubes tubs tug tugged tugging tugs tulip tulips tumble tumbled tumbles tumbling tuna tunas tune
tunes tunic tunics turn turned turning turnip turnips turns turtle turtles twelve twenty twice twig
twigs twin twins twist twisted twisting twists two tying type typed types typing

ugly uncle uncles under undo unicorn unicorns unique unit unite united unites uniting units unknown
unless unseen until unto up upon upper upset upward urge urged urges urging urn urns us use used
useful uses using usual usually utter

vague vain vale vales valley valleys value values van vanish vanished vanishes vans various vase
vases vast vat vats vault vaults veil veils vein veins vellum velvet verb verbs verse verses very
vessel vessels vest vests vex vexed vexes vexing via vicar vicars view viewed viewing views village
villages vine vines violet violets viper vipers virtue virtues vision visions visit visited visiting
visits vital vivid vixen vixens voice voices vote voted votes voting vow vowed vowel vowels vowing
vows voyage voyages

wade waded wades wading wag wagged wagging wagon wagons wags wail wailed wailing wails wait waited
waiting waits wake wakes waking walk walked walking walks wall walls walnut walnuts waltz waltzed
waltzes waltzing wand wander wandered wanders wands want wanted wanting wants war warm warmed
warming warms warmth warn warned warning warns wars wary was wash washed washes washing wasp wasps
waste wasted wastes wasting watch watched watches watching water waters wave waved waves waving wavy
wax waxes waxy way ways we weak wealth wear wearing wears weary weasel weasels weather weave weaves
weaving web webs wed weed weeds week weeks weep weeping weeps weigh weighed weighing weighs weird
welcome welcomed welcomes well wells went wept were west wet whale whales what whatever wheat wheel
wheels wheeze wheezed wheezes wheezing when where whether which while whim whims whisker whiskers
whisper whispers whistle whistled whistles white who whole whom whose why wick wicked wicks wide
widow widows wife wig wigs wild willow willows wily win wind window windows winds windy wine wines
wing wings wink winked winking winks winning wins winter winters wipe wiped wipes wiping wire wires
wisdom wise wisely wiser wish wished wishes wishing wit witch witches with within without wits witty
wizard wizards woe woke wolf wolves woman women won wonder wondered wonders wood wooden woods wool
word words wore work worked working works world worlds worm worms worn worried worries worry
worrying worse worst worth would wove woven wrap wrapped wrapping wraps wrath wren wrens wrist
wrists write writer writers writes writing written wrong wrote wry

yak yaks yam yams yank yanked yanking yanks yap yapped yapping yaps yard yards yarn yarns yawn
yawned yawning yawns ye yea year yearn yearned yearning yearns years yell yelled yelling yellow
yells yelp yelped yelping yelps yes yet yew yews yield yielded yielding yields yoke yokes yolk yolks
yonder yore you young your yours yourself youth yowl yowled yowling yowls

zany zap zapped zapping zaps zeal zebra zebras zenith zeniths zephyr zephyrs zero zest zigzag
zigzags zinc zip zipped zipping zips zither zithers zodiac zodiacs zone zones zoo zoom zoomed
zooming zooms zoos
