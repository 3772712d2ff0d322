a abbey abbeys abbot abbots ability ablaze able aboard about above abroad absent absolute accept
accepted accepts accident account accounts ace aces ache ached aches achieve achieved achieves
aching acorn acorns acre acres across act acted acting action actions active activity actor actors
acts actual actually acute adapt adapted adapting adapts add added adding adds adept adjust adjusted
adjusts admire admired admires admiring admit admits admitted ado adopt adopted adopting adopts
adore adored adores adoring adult adults advice advise advised advises advising afar affect affected
affects afford afforded affords afoot afraid aft after again against age aged agencies agency agent
agents ages agile aglow ago agree agreed agreeing agrees ah aha ahead aid aided aiding aids aim
aimed aiming aims air airport airports airs aisle aisles ajar alarm alarms alas album albums ale
alert ales alien aliens alike alive all alley alleys allow allowed allowing allows almost aloft
alone along aloof aloud already also altar altars alter altered altering alters although always am
amaze amazed amazes amazing amber amen amid amidst among amount amounts ample amuse amused amuses
amusing an anchor anchors ancient and anew angel angels anger angers angle angles angry animal
animals ankle ankles announce annoy annoyed annoying annoys annual anon another answer answered
answers ant ants anvil anvils anxiety anxious any anybody anyone anything anyway anywhere apart ape
apes apex apexes apology appear appeared appears apple apples applied applies apply applying approve
approved approves april apron aprons apt arc arch arches arcs are area areas argue argued argues
arguing argument arise arisen arises arising ark arks arm armies arms army arose around arrange
arranged arranges arrest arrested arrests arrive arrived arrives arriving arrow arrows art article
articles artist artists arts as ash ashes ashore ashy aside ask asked askew asking asks asleep
aspect aspects assist assisted assists assume assumed assumes assuming assure assured assures
assuring at ate athlete athletes atom atoms attach attached attaches attack attacked attacks attempt
attempts attend attended attends attic attics attract attracts audience august aunt aunts author
authors autumn average averages avid avoid avoided avoiding avoids await awaited awaiting awaits
awake award awards aware away awe awesome awful awkward awoke awry ax axe axes axle axles azure

babies baby back bacon bad badge badger badgers badges badly bag bags bake baked baker bakers bakes
baking balance balances bald ball ballet ballets balloon balloons balls ban banana bananas band
bands bang banged banging bangs banjo banjos bank banks banned banner banners banning banquet
banquets bans bar bard bards bare barely bargain bargains bark barked barking barks barn barns baron
barons barrel barrels bars base bases basic basin basins bask basked basket baskets basking basks
bat bath bathe bathed bathes bathing baths bats battery battle battles bay bays bazaar bazaars be
beach beaches bead beads beak beaks beam beams bean beans bear beard beards bearing bears beast
beasts beat beaten beating beats beauty became because beckon beckoned beckons become becomes
becoming bed bedroom bedrooms beds bee beef been beer beers bees beetle beetles before beg began
begged begging begin begins begs begun behave behaved behaves behaving behind being belief beliefs
believe believed believes bell bellies bells belly belong belonged belongs beloved below belt belts
bench benches bend bending bends beneath benefit benefits bent berries berry beside best bet bets
better betting between beyond bicycle bicycles bid bidding bids big bigger biggest bike bikes bill
bills bin bind binding binds bins bird birds birth birthday births biscuit biscuits bishop bishops
bit bite bites biting bits bitten bitter bizarre black blade blades blame blamed blames blaming
blank blanket blankets blaze blazed blazes blazing bleak bleed bleeding bleeds bless blessed blesses
blessing blew blind blink blinked blinking blinks bliss blizzard blob blobs block blocks blood bloom
bloomed blooming blooms blossom blossoms blot blots blotted blotting blouse blouses blow blowing
blows blue blunt blush blushed blushes blushing boar board boards boars boast boasted boasting
boasts boat boats bob bobbed bobbing bobs bodies body bog bogs boil boiled boiling boils bold boldly
bolt bolts bomb bombs bond bonds bone bones bonus bonuses bony book books boot boots border borders
bore bored bores boring born borrow borrowed borrows boss bosses both bother bothered bothers bottle
bottles bottom bottoms bough boughs bought bounce bounced bounces bouncing bound bouquet bouquets
bow bowed bowing bowl bowls bows box boxer boxers boxes boy boys brain brains branch branches brand
brands brass brave bread break breaking breaks breath breathe breathed breathes breaths bred breeze
breezes breezy brew brewed brewing brews brick bricks bride brides bridge bridges brief bright bring
bringing brings brisk broad broke broken bronze brook brooks broom brooms brother brothers brown
brush brushed brushes brushing bubble bubbles bucket buckets bud budget budgets buds bug bugs build
building builds built bulb bulbs bull bulls bump bumped bumping bumps bun bunch bunches bundle
bundles bunnies bunny buns burger burgers buried buries burn burned burning burns burnt burst
bursting bursts bury burying bus buses bush bushes business busy but butter butters button buttons
buy buying buys buzz buzzed buzzes buzzing by bye

cab cabin cabins cabs cafe cafes cage cages cake cakes calf call called calling calls calm calmed
calming calmly calms came camel camels camera cameras camp camped camping camps campus campuses can
canal canals cancel canceled cancels cancer cancers candies candle candles candy cane canes cannot
canvas canvases cap cape capes capital capitals caps captain captains capture captured captures car
card cards care cared career careers careful cares caring carpet carpets carried carries carrot
carrots carry carrying cars cart carts carve carved carves carving case cases cast casting castle
castles casts casual cat catch catches catching catnip cats cattle caught cause causes cave caves
cease ceased ceases ceasing ceiling ceilings cell cellar cellars cells center centers central
century cereal certain chain chains chair chairs chalk chance chances change changed changes
changing channel channels chant chants chaos chapel chapels chapter chapters charm charmed charming
charms chart charts chase chased chases chasing chat chats chatted chatting cheap cheat cheated
cheating cheats check checked checking checks cheek cheeks cheer cheered cheering cheers cheese
cheeses chef chefs cherries cherry chess chest chests chew chewed chewing chews chick chicken
chickens chicks chief child children chill chilled chilling chills chilly chime chimed chimes
chiming chimney chimneys chin chins chip chips chirp chirped chirping chirps choice choices choir
choirs choke choked chokes choking choose chooses choosing chop chopped chopping chops chose chosen
chubby chuckle chuckled chuckles church churches cinema cinemas circle circles circus circuses
cities citizen citizens city civil clad claim claimed claiming claims clam clams clan clans clap
clapped clapping claps class classes claw claws clay clean cleaned cleaning cleans clear cleared
clearing clearly clears clerk clerks clever client clients cliff cliffs climate climates climb
climbed climbing climbs cling clinging clings clip clipped clipping clips cloak cloaks clock clocks
close closed closer closes closet closets closing cloth clothes cloths cloud clouds cloudy clover
clovers clown clowns club clubs clue clues clumsy clung coach coaches coal coals coast coasts coat
coats coax coaxed coaxes coaxing cocoa cod code codes coffee coil coiled coiling coils coin coins
cold collar collars collect collects college colleges color colors column columns comb combine
combined combines combs come comedies comedy comes comet comets comfort comfy coming command
commands comment comments commit commits common company compare compared compares compete competed
competes complain complete complex compose composed composes concern concerns concert concerts cone
cones confess confirm confirms confuse confused confuses connect connects conquer conquers consider
consist consists contact contacts contain contains content contents contest contests context
contexts continue control controls cook cooked cookie cookies cooking cooks cool cooled cooling
cools copied copies copper copy copying cord cords cork corks corn corner corners corns correct
corrects cost costing costs costume costumes cosy cot cots cottage cottages cotton couch couches
cough coughed coughing coughs could council councils count counted counties counting country counts
county couple couples courage course courses court courts cousin cousins cover covered covering
covers cow cows coy cozy crab crabs crack cracked cracking cracks cradle cradles craft crafts crafty
crane cranes crash crashed crashes crashing crawl crawled crawling crawls crayon crayons crazy cream
creams creamy create created creates creating creature credit credits creek creeks creep creeping
creeps crept crew crews cricket crickets cried cries crime crimes crimson crisis crisp crop cropped
cropping crops cross crossed crosses crossing crow crowd crowds crown crowns crows cruel crumb
crumbs crunchy crush crushed crushes crushing crust crusts cry crying crystal crystals cub cube
cubes cubs cuddle cuddled cuddles cuddling culture cultures cup cups cure cured cures curing curious
curl curled curling curls curly curse cursed curses cursing curtain curtains curve curves cushion
cushions custom customs cut cute cuts cutting cycle cycles

dab dabbed dabbing dabs dad dads daily daisies daisy damage damaged damages damaging dame dames damp
dance danced dances dancing danger dangers dare dared dares daring dark darker darkness dash dashed
dashes dashing data date dates daughter dawn dawns day daylight days daze dazed dazes dazing dazzle
dazzled dazzles dazzling dead deaf deal dealing deals dealt dear debate debated debates debating
debt debts decade decades decent decide decided decides deciding decision deck decks declare
declared declares deed deeds deep deeply deer defeat defeated defeats defend defended defends define
defined defines defining deft degree degrees delay delayed delaying delays delete deleted deletes
deleting delight delights deliver delivers demand demanded demands demon demons den denied denies
dens dense dentist dentists deny denying depart departed departs depend depended depends depth
describe desert deserts deserve deserved deserves design designed designs desire desired desires
desiring desk desks despite dessert desserts destroy destroys detail details develop develops device
devices devil devils devour devoured devours dew dewy diamond diamonds diaries diary did die died
dies diet diets differ differed differs dig digging digs dim dimmed dimming dims dine dined dines
dining dinner dinners dip dipped dipping dips dire direct directly dirt dirty disagree discover
discuss dish dishes dislike disliked dislikes display displays distant disturb disturbs ditch
ditches dive dived dives divide divided divides dividing divine diving dizzy do dock docks doctor
doctors dodge dodged dodges dodging doe does dog dogs doing doll dollar dollars dolls dolphin
dolphins dome domes done donkey donkeys donut donuts door doors dot dots dotted dotting double
doubled doubles doubling doubt doubted doubting doubts dove doves down doze dozed dozen dozens dozes
dozing drab drag dragged dragging dragon dragons drags drain drained draining drains drama dramas
drank draw drawer drawers drawing drawn draws dream dreamed dreaming dreams dreamt dress dresses
drew dried drift drifted drifting drifts drink drinking drinks drip dripped dripping drips drive
driven driver drivers drives driving drizzle drizzled drizzles drop dropped dropping drops drove
drown drowned drowning drowns drowsy drum drums dry duck ducks due dug duke dukes dull dump dumped
dumping dumps dune dunes during dusk dust dusted dusting dusts dusty duties duty dwell dwelling
dwells dwelt dye dyed dyeing dyes dying

each eager eagle eagles ear earlier early earn earned earning earns ears earth ease eased eases
easier easily easing east easy eat eaten eating eats ebony echo echoed echoes echoing economy edge
edges edgy edit edited editing editor editors edits eel eels eerie effect effects effort efforts egg
eggs ego eight eighty either elbow elbows elder elegant element elements elephant eleven elf elixir
elixirs elk elks elm elms eloquent else elves email emails ember embers emotion emotions empire
empires employ employed employs empty emu emus enable enabled enables enabling end ended ending ends
endure endured endures enduring enemies enemy energies energy engage engaged engages engaging engine
engines enjoy enjoyed enjoying enjoys enormous enough ensure ensured ensures ensuring enter entered
entering enters entire entirely entries entry envy episode episodes equal equally equinox equip
equipped equips equity era eras erase erased erases erasing ere err error errors escape escaped
escapes escaping essay essays estate estates eternal eve even evening evenings event events ever
every everyone eves evidence evident evil exact exactly exam examine examined examines example
examples exams exceed exceeded exceeds excel excelled excels except exchange excite excited
excites exciting excuse excused excuses excusing exercise exile exiled exiles exiling exist existed
existing exists exit exited exiting exits exotic expand expanded expands expect expected expects
expert experts expire expired expires expiring explain explains explode exploded explodes explore
explored explores export exported exports expose exposed exposes exposing express extend extended
extends extra eye eyes

fable fables face faces fact factor factors factory facts fade faded fades fading fail failed
failing fails failure failures faint fair fairies fairy faith faithful falcon falcons fall fallen
falling falls false fame familiar families family famous fan fancy fans far farm farmer farmers
farms fashion fashions fast fasten fastened fastens faster fat fatal fate fates father fathers fats
fault faults favor favored favoring favorite favors fear feared fearing fears feast feasts feather
feathers feature features fed fee feed feeding feeds feel feeling feels fees feet feline fell felt
female females fence fences fern ferns ferries ferry fetch fetched fetches fetching fever fevers few
fewer fez fiction fictions fiddle fiddles field fields fierce fiery fifteen fifth fifty fig fight
fighting fights figs figure figures file filed files filing fill filled filling fills film films fin
final finally finch finches find finding finds fine finger fingers finish finished finishes fins
fire fires firm first fish fished fishes fishing fist fists fit fits fitted fitting five fix fixed
fixes fixing fizz fizzed fizzes fizzing fjord fjords flag flags flame flames flap flapped flapping
flaps flash flashed flashes flashing flask flasks flat flats flavor flavors flea fleas fled flee
fleeing flees fleet fleets flesh flew flex flexed flexes flexing flies flight flights fling flinging
flings flip flipped flipping flips float floated floating floats flock flocks flood floods floor
floors flop flopped flopping flops flour flow flowed flower flowers flowing flown flows flu fluffy
flung flush flushed flushes flushing flute flutes fly flying foam foams foe foes fog fogs fold
folded folding folds folio folios folk folks follow followed follows fond font fonts food foods fool
foolish fools foot football for force forced forces forcing foreign forest forests forever forgave
forge forged forges forget forgets forging forgive forgives forgot fork forks form formal formed
forming forms fort forth forts fortune fortunes forty fought foul found fountain four fourteen
fourth fox foxes foxy frail frame frames free freed freedom freeing frees freeze freezes freezing
frenzy frequent fresh friar friars friday fridge fridges fried friend friendly friends fries
frighten fro frog frogs from front fronts frost frown frowned frowning frowns froze frozen fruit
fruits fry frying full fully fun function funny fur furry furs further fury fuss fussed fusses
fussing future fuzz fuzzy

gain gained gaining gains galaxies galaxy gale gales gallery gallop galloped gallops game games gap
gaps garage garages garden gardens garlic gas gases gasp gasped gasping gasps gate gates gather
gathered gathers gave gaze gazed gazelle gazelles gazes gazing geese gem gems general generous
genius geniuses gentle gently get gets getting ghost ghosts giant giddy gift gifts giggle giggled
giggles giggling gild gilded gilding gilds gilt ginger giraffe giraffes girl girls give given gives
giving glacier glaciers glad gladly glance glanced glances glancing glare glared glares glaring
glass glasses glaze glazed glazes glazing gleam gleamed gleaming gleams glee glen glens glide glided
glides gliding glitter glitters globe globes gloomy glory glove gloves glow glowed glowing glows
glum gnaw gnawed gnawing gnaws go goal goals goat goats gobble gobbled gobbles gobbling goblet
goblets goblin goblins god gods goes going gold golden golf gone good goose gorgeous gorilla
gorillas got gotten govern governed governs gown gowns grab grabbed grabbing grabs grace graceful
graces grade grades grain grains grand grant granted granting grants grape grapes grasp grasped
grasping grasps grass grateful grave graves gravy gray graze grazed grazes grazing greasy great
greater greatest greedy green greet greeted greeting greets grew grey grief grim grin grind grinding
grinds grinned grinning grins grip gripped gripping grips groan groaned groaning groans groom
groomed grooming grooms gross ground grounds group groups grove groves grow growing growl growled
growling growls grown grows grumble grumbled grumbles grumpy guard guarded guarding guards guess
guessed guesses guessing guest guests guide guided guides guiding guilty guitar guitars gull gulls
gulp gulped gulping gulps gum gums gust gusts guy guys gym gyms

ha habit habits had hail hailed hailing hails hair hairs hairy half hall halls halo halos halt
halted halting halts halves ham hammer hammers hams hamster hamsters hand handle handled handles
handling hands handsome handy hang hanging hangs happen happened happens happily happy harbor
harbors hard harder hardly hare hares harm harmed harming harmless harms harp harps harsh harvest
harvests has haste hasty hat hatch hatched hatches hatching hate hated hates hath hating hats haunt
haunted haunting haunts have having hawk hawks hay haze hazel hazels hazes hazy he head heads heal
healed healing heals health healthy heap heaps hear heard hearing hears heart hearth hearths hearts
heat
heated heating heats heaven heavens heavy hedge hedges heel heels height held hello helmet helmets
help helped helpful helping helps hen hence hens her herb herbs herd herds here hero heroes heron
herons hers herself hex hexed hexes hexing hey hi hid hidden hide hides hiding high higher highest
highly highway highways hill hills him himself hint hints hip hips hire hired hires hiring his hiss
hissed hisses hissing history hit hits hitting hive hives hoax hoaxed hoaxes hoaxing hobbies hobby
hockey hog hogs hold holding holds hole holes holiday hollow holy home homes homework honest honesty
honey honor honored honoring honors hood hoods hook hooks hop hope hoped hopes hoping hopped hopping
hops horizon horizons horn horns horrible horse horses hospital host hosts hot hotel hotels hound
hounds hour hours house houses hover hovered hovering hovers how however howl howled howling howls
hue hues hug huge hugged hugging hugs hum human humans humble hummed humming humor hums hundred hung
hunger hungry hunt hunted hunting hunts hurried hurries hurry hurrying hurt hurting hurts husband
husbands hush hushed hushes hushing hut huts hymn hymns

i ice ices icon icons icy idea ideal ideas idle idly idol idols if ignore ignored ignores ignoring
ill illness image images imagine imagined imagines immense imp implied implies imply implying import
imported imports impress improve improved improves imps in inch inches include included includes
income incomes increase indeed infant infants inform informed informs initial injure injured injures
injuries injuring injury ink inkwell inkwells inky inn inner innocent inns input inputs insect
insects inside insist insisted insists inspect inspects inspire inspired inspires instead intact
intend intended intends interest into invent invented invents invite invited invites inviting
involve involved involves ire iris irises iron irons is island islands isle isles issue issues it
itch itched itches itching itchy item items its itself ivory ivy

jab jabbed jabbing jabs jackal jackals jacket jackets jail jails jam jams jar jars jaw jaws jay jays
jazz jealous jeans jellies jelly jest jested jester jesters jesting jests jet jets jewel jewels jig
jigs jigsaw jigsaws jinx jinxed jinxes jinxing job jobs jockey jockeys jog jogged jogging jogs join
joined joining joins joke joked jokes joking jolly jolt jolted jolting jolts jot jots jotted jotting
journal journals journey journeys joust jousted jousting jousts jovial joy joyful joyous joys judge
judged judges judging jug juggle juggled juggles juggling jugs juice juices juicy july jump jumped
jumping jumps jumpy june jungle jungles junior juries jury just justice

kayak kayaks keen keep keeping keeps keg kegs kept kettle kettles key keys kick kicked kicking kicks
kid kids kill killed killing kills kiln kilns kin kind kindly kinds king kingdom kingdoms kings kiss
kissed kisses kissing kit kitchen kitchens kite kites kits kitten kittens kitties kitty kiwi kiwis
knead kneaded kneading kneads knee kneel kneeling kneels knees knelt knew knife knight knights knit
knits knitted knitting knives knob knobs knock knocked knocking knocks knot knots know knowing known
knows koala koalas

lab label labels labs lace laces lack lad ladder ladders ladies lads lady laid lair lairs lake lakes
lamb lambs lamp lamps lance lances land landed landing lands lane lanes language lantern lanterns
lap laps laptop laptops large larger lark larks laser lasers last lasted lasting lasts late lately
later laugh laughed laughing laughs laughter launch launched launches law lawn lawns laws lawyer
lawyers lay layer layers laying lays lazily lazy lead leader leaders leading leads leaf league
leagues leak leaked leaking leaks lean leaned leaning leans leap leaped leaping leaps leapt learn
learned learning learns least leather leave leaves leaving lecture lectures led leek leeks left leg
legal legend legends legs lemon lemons lend lending lends length lent leopard leopards less lesson
lessons lest let lets letter letters letting lettuce level levels liberty library lick licked
licking licks lid lids lie lied lies life lift lifted lifting lifts light lighting lights like liked
likely likes liking lilies lily limb limbs lime limes limit limited limiting limits line linen
linens lines link linked linking links lion lions lip lips liquid list listed listen listened
listens listing lists lit little live lived lively lives living lizard lizards llama llamas lo load
loaded loading loads loaf loaves lobbies lobby lobster lobsters local locate located locates
locating location lock locked locking locks lodge lodges log logged logging logic logics logs lone
lonely long longer look looked looking looks loom loomed looming looms loop looped looping loops
loose lord lords lose loses losing loss losses lost lot lots loud louder loudly love loved lovely
lover lovers loves loving low lower loyal luck lucky luggage lump lumps lunar lunch lunches lung
lungs lurk lurked lurking lurks lush lute lutes lying lynx lynxes lyre lyres

machine machines mad made magazine magic magical magnet magnets maid maids mail mailed mailing mails
main mainly majestic major make makes making male males mammal mammals man manage managed manages
managing manner manners manor manors mansion mansions manual many map maple maples maps marble
marbles march marched marches marching mare mares margin margins mark marked market markets marking
marks married marries marry marrying mask masks mast master masters masts mat match matched matches
matching mate material mates math mats matter mattered matters mature may maybe maze mazes me meadow
meadows meal meals mean meaning means meant measure measured measures meat meats medal medals
medical medieval medium meek meet meeting meetings meets mellow melon melons melt melted melting
melts member members memories memory men mend mended mending mends mental mention mentions menu
menus meow meowed meowing meows mercy mere merely merge merged merges merging merry mess message
messages messes messy met metal metals method methods mew mice mid middle midnight might mighty mild
mile miles milk milked milking milks milky mill million mills mind minded minding minds mine mineral
minerals minor mint mints minute minutes miracle miracles mirror mirrors mirth mischief miss missed
misses missing mission missions mist mistake mistakes mists misty mitten mittens mix mixed mixes
mixing mixture
mixtures moan moaned moaning moans moat moats mock mocked mocking mocks mode model models modern
modes modest moist mole moles mom moment moments moms monday money monk monkey monkeys monks monster
monsters month months mood moods moon moons moor moors mop mopped mopping mops moral more morning
mornings moss mosses mossy most mostly moth mother mothers moths motion motions motor motors
mountain mouse mouth mouths move moved moves movie movies moving much mud muddy muffin muffins mug
mugs mule mules mumble mumbled mumbles mumbling munch munched munches munching murmur murmured
murmurs muscle muscles muse muses museum museums mushroom music musical must mute mutter muttered
mutters muzzle muzzles my myself mystery myth myths

nab nabbed nabbing nabs nag nagged nagging nags nail nails naked name named names naming nap napkin
napkins napped napping naps narrow nasty nation national nations natural nature naughty navies navy
nay near nearby nearly neat neatly neck necks need needed needing needle needles needs negative
neighbor neither nephew nephews nerve nerves nervous nest nests net nets network networks never new
newly news newt newts next nib nibble nibbled nibbles nibbling nibs nice nicely nicer niece nieces
nigh night nights nimble nine ninety ninth nip nipped nipping nips no noble nobody nod nodded
nodding nods noise noises noisy none noodle noodles nook nooks noon nor normal normally north nose
noses nosy not note noted notes nothing notice noticed notices noticing noting novel novels novice
now nowhere nozzle nozzles nudge nudged nudges nudging number numbers nun nuns nurse nurses nut nuts
nuzzle nuzzled nuzzles nuzzling

o oak oaks oar oars oat oath oaths oats obey obeyed obeying obeys object objects observe observed
observes obtain obtained obtains obvious occupied occupies occupy occur occurred occurs ocean oceans
odd oddly ode odes of off offend offended offends offer offered offering offers office officer
officers offices oft often ogre ogres oh oil oils oily okay old older oldest olive olives omen omens
omit omits omitted omitting on once one ones onion onions only onto onyx oops ooze oozed oozes
oozing opaque open opened opening opens opera operas operate operated operates opinion opinions
oppose opposed opposes opposing option options or orange oranges orb orbit orbits orbs orchard
orchards order ordered ordering orders ordinary organ organs origin original origins other others
otter otters ouch ought our ours out outcome outcomes outer output outputs outside oven ovens over
owe owed owes owing owl owls own owned owner owners owning owns ox oxen oxygen oyster oysters

pace paced paces pacing pack package packages packed packing packs pad padded padding pads page
pages paid pail pails pain painful pains paint painted painting paints pair pairs pal palace palaces
pale palm palms pals pan panda pandas panel panels pans panther panthers pantries pantry pants paper
papers parade parades parcel parcels parent parents park parks parrot parrots part parties parts
party pass passage passages passed passes passing passion passions past pasta pastries pastry pat
patch patches path paths patience patient pats patted pattern patterns patting pause paused pauses
pausing paw pawed pawing paws pay paying payment payments pays pea peace peaceful peach peaches peak
peaks peanut peanuts pear pearl pearls pears peas pebble pebbles peek peeked peeking peeks peel
peeled peeling peels peep peeped peeping peeps peer peered peering peers peg pegs pen pencil pencils
penguin penguins pennies penny pens people pepper peppers per perch perched perches perching perfect
perform performs perhaps period periods permit permits person personal persons pet pets petted
petting phase phases phone phones photo photos phrase phrases physical physics piano pianos pick
picked picking picks picky picnic picnics picture pictures pie piece pieces pies pig pigeon pigeons
pigs pile piles pill pillow pillows pills pilot pilots pin pinch pinched pinches pinching pine pines
pink pinned pinning pins pipe pipes pirate pirates pit pits pity pixie pixies pizza pizzas place
placed places placing plain plan plane planes planet planets planned planning plans plant planted
planting plants plastic plate plates play played player players playful playing plays pleasant
please pleased pleases pleasing pleasure plenty plod plodded plodding plods plot plots plotted
plotting pluck plucked plucking plucks plug plugged plugging plugs plum plump plums plus pocket
pockets pod pods poem poems poet poetry poets point pointed pointing points poison poisons poke
poked pokes poking polar pole poles police policies policy polish polished polishes polite pond
ponder pondered ponders ponds ponies pony pool pools poor pop pope popes popped poppies popping
poppy pops popular porch porches pork port ports posh position positive possess possible post posted
poster posters posting posts pot potato potatoes pots pouch pouches pounce pounced pounces pouncing
pound
pounds pour poured pouring pours poverty powder powders power powerful powers practice praise
praised praises praising pray prayed prayer prayers praying prays preach preached preaches precious
precise predict predicts prefer prefers prepare prepared prepares present presents preserve press
pressed presses pressing pretend pretends pretty prevent prevents previous prey price prices pride
priest priests prince princes print printed printing prints prior private prize prizes probably
problem problems proceed proceeds process produce produced produces product products profit profits
program programs progress project projects promise promised promises promote promoted promotes proof
proper properly propose proposed proposes protect protects protest protests proud prove proved
proves provide provided provides proving prowl prowled prowling prowls psalm psalms pub public
publish pubs pudding puddings puddle puddles pull pulled pulling pulls pump pumped pumping pumpkin
pumpkins pumps punch punched punches punching punish punished punishes pup pupil pupils puppet
puppets puppies puppy pups pure purple purpose purposes purr purred purring purrs purse purses
pursue pursued pursues pursuing push pushed pushes pushing put puts putting puzzle puzzles pyramid
pyramids

quack quacked quacking quacks quaff quaffed quaffing quaffs quail quails quaint quake quaked quakes
quaking quality quantity quarrel quarrels quart quarter quarters quarts quartz quay quays queasy
queen queens quell quelled quelling quells quench quenched quenches queries query quest question
quests queue queues quick quickly quiet quietly quill quills quilt quilts quince quinces quip quips
quire quires quirk quirks quirky quit quite quits quitting quiver quivers quiz quizzes quote quoted
quotes quoth quoting

rabbit rabbits race raced races racing radio radios raft rafts rag rage raged rages raging rags rail
rails rain rainbow rainbows rained raining rains rainy raise raised raises raising rake raked rakes
raking ram rams ran random rang range ranges rank ranks rapid rare rarely rat rate rates rather
ratio ratios rats raven ravens raw ray rays reach reached reaches reaching react reacted reacting
reacts read reader readers reading reads ready real realize realized realizes really realm realms
reason reasons recall recalled recalls receive received receives recent recipe recipes record
recorded records recover recovers red reduce reduced reduces reducing reed reeds reef reefs refer
referred refers reflect reflects refuse refused refuses refusing regal regard regarded regards
region regions regret regrets regular reject rejected rejects rejoice rejoiced rejoices relate
related relates relating relation relax relaxed relaxes relaxing release released releases relied
relies rely relying remain remained remains remark remarked remarks remember remind reminded reminds
remote remove removed removes removing rent rented renting rents repair repaired repairs repeat
repeated repeats replace replaced replaces replied replies reply replying report reported reports
request requests require required requires rescue rescued rescues rescuing research resist resisted
resists resolve resolved resolves respect respects respond responds rest rested resting restore
restored restores rests result results retire retired retires retiring return returned returns
reveal revealed reveals reverse reversed reverses review reviewed reviews revise revised revises
revising reward rewarded rewards rhino rhinos rhyme rhymes rhythm rhythms rib ribbon ribbons ribs
rice rich ridden riddle riddles ride rides riding right rim rims ring ringing rings rip ripe ripped
ripping rips rise risen rises rising risk risked risking risks river rivers road roads roam roamed
roaming roams roar roared roaring roars roast roasted roasting roasts rob robbed robbing robe robes
robin robins robot robots robs rock rocket rockets rocks rocky rod rode rods role roles roll rolled
rolling rolls romantic roof roofs rook rooks room rooms root roots rope ropes rose roses rosy rot
rots rotted rotten rotting rough round route routes routine routines row rows royal rub rubbed
rubber rubbing rubies rubs ruby rude rug rugby rugs ruin ruined ruining ruins rule ruled ruler
rulers rules ruling run rune runes running runs rural rush rushed rushes rushing rustle rustled
rustles rustling rusty rye

sack sacks sacred sad saddle saddles sadly safe safely safety sag saga sagas sage sages sagged
sagging sags said sail sailed sailing sailor sailors sails saint saints salad salads salaries salary
sale sales salmon salt salty same sample samples sand sands sandwich sandy sane sang sank sat
satisfy saturday sauce saucer saucers sauces sausage sausages save saved saves saving saw say saying
says scale scales scan scanned scanning scans scare scared scares scarf scarfs scaring scarlet scary
scatter scatters scene scenes scent scents scheme schemes school schools science sciences scold
scolded scolding scolds score scores scrape scraped scrapes scraping scratch scream screamed screams
screen screens scribble scribe scribes script scripts scroll scrolls scrub scrubbed scrubs sea seal
seals search searched searches seas season seasons seat seats second seconds secret secrets section
sections secure see seed seeds seeing seek seeking seeks seem seemed seeming seems seen sees seize
seized seizes seizing seldom select selected selects self selfish sell selling sells send sending
sends senior sense senses sent sentence separate serious servant servants serve served serves
service services serving session sessions set sets setting settle settled settles settling seven
seventy several severe sew sewn shade shades shadow shadows shady shake shaken shakes shaking shall
shame shape shapes share shared shares sharing shark sharks sharp shave shaved shaves shaving she
shed shedding sheds sheep sheer sheet sheets shelf shell shells shelter shelters shelves shield
shields shift shifted shifting shifts shine shines shining shiny ship ships shirt shirts shiver
shivered shivers shock shocked shocking shocks shod shoe shoes shone shook shoot shooting shoots
shop shopped shopping shops shore shores short shorts shot should shoulder shout shouted shouting
shouts shove shoved shoves shoving show showed shower showers showing shown shows shrank shrimp
shrimps shrine shrines shrink shrinks shrug shrugged shrugs shut shuts shutting shy sick side sides
sigh
sighed sighing sighs sight sights sign signal signals signed signing signs silence silent silk silks
silky silly silver similar simple simply sin since sing singer singers singing single sings sink
sinking sinks sinned sinning sins sip sipped sipping sips sir sirs sister sisters sit site sites
sits sitting six sixteen sixth sixty size sizes skate skated skates skating sketch sketched sketches
ski skied skies skiing skill skills skin skinny skins skip skipped skipping skips skirt skirts skis
skull skulls sky slain slam slammed slamming slams slap slapped slapping slaps sleek sleep sleeping
sleeps sleepy sleeve sleeves slept slice slices slid slide slides sliding slightly slim slip slipped
slipping slips slope slopes slow slowed slowing slowly slows slumber slumbers sly small smaller
smart smash smashed smashes smashing smear smeared smearing smears smell smelled smelling smells
smile smiled smiles smiling smirk smirked smirking smirks smoke smoked smokes smoking smooth smudge
smudged smudges smudging smug snack snacks snail snails snake snakes snap snapped snapping snaps
sneak sneaked sneaking sneaks sneaky sneeze sneezed sneezes sneezing sniff sniffed sniffing sniffs
snip snipped snipping snips snooze snoozed snoozes snoozing snore snored snores snoring snow snowed
snowing snows snowy snug so soak soaked soaking soaks soap soaps soar soared soaring soars sob
sobbed sobbing sobs soccer social society sock socks soda sodas sofa sofas soft softly software
soggy soil soils solar sold soldier soldiers sole solemn solid solution solve solved solves solving
some somebody someday somehow someone son song songs sonnet sonnets sons soon sooner soot sore
sorrow sorrows sorry sort sorted sorting sorts sought soul souls sound sounded sounding sounds soup
soups sour source sources south sow sowing sows space spaces spade spades spam spammed spamming
spams spare spared spares sparing spark sparks sparrow sparrows spat speak speaking speaks spear
spears special specific sped speech speeches speed speeds spell spelled spelling spells spend
spending spends spent sphinx sphinxes spice spices spicy spider spiders spied spies spill spilled
spilling spills spilt spin spinach spinning spins spire spires spirit spirits splash splashed
splashes splendid split splits spoil spoiled spoiling spoils spoke spoken sponge sponges spooky
spoon spoons sport sports spot spots spotted spotting sprang sprawl sprawled sprawls spray sprayed
spraying sprays spread spreads spring springs sprinkle spun spy spying square squares squash
squashed squashes squat squats squatted squawk squawked squawks squeak squeaked squeaks squeeze
squeezed squeezes squid squids squint squinted squints squire squires squirrel stab stabbed stabbing
stable stables stabs staff staffs stag stage stages stags stain stained staining stains stair stairs
stale stalk stalked stalking stalks stamp stamped stamping stamps stand standard standing stands
star stare stared stares staring stars start started starting starts starve starved starves starving
state states station stations statue statues status statuses stay stayed staying stays steady steak
steaks steal stealing steals steam steams steel steels steep steer steered steering steers stem
stems step stepped stepping steps stern stew stews stick sticking sticks sticky stiff still sting
stinging stings stir stirred stirring stirs stock stocks stole stolen stomach stone stones stood
stool stools stop stopped stopping stops store stored stores stories storing storm storms stormy
story stout stove stoves straight strange stranger straw straws stray strayed straying strays stream
streams street streets strength stress stressed stresses stretch strict strike strikes striking
string strings strip stripe stripes stripped strips stroke stroked strokes stroking strong stronger
struck struggle strut struts strutted stuck student students studied studies studio studios study
studying stuff stuffed stuffing stuffs stumble stumbled stumbles stun stunned stunning stuns stupid
style styles subject subjects submit submits subtle succeed succeeds success such sudden suddenly
suffer suffered suffers sugar suggest suggests suit suitable suits sum summer summers sums sun
sunday sung sunk sunlight sunny suns sunset sunsets sunshine super superb supper suppers supplied
supplies supply support supports suppose supposed supposes sure surely surface surfaces surprise
survive survived survives suspect suspects swallow swallows swam swan swans swap swapped swapping
swaps sway swayed swaying sways swear swearing swears sweater sweaters sweep sweeping sweeps sweet
swell swelling swells swept swift swim swimming swims swing swinging swings switch switched switches
sword swords swore swung symbol symbols syrup syrups system systems

tab tabbies tabby table tables tabs taco tacos tag tagged tagging tags tail tails take taken takes
taking tale talent talents tales talk talked talking talks tall tame tamed tames taming tangle
tangled tangles tangling tap tapped tapping taps target targets task tasks taste tasted tastes
tasting tasty taught tavern taverns tax taxes taxi taxis tea teach teacher teachers teaches teaching
team teams tear tearing tears teas tease teased teases teasing teeth tell telling tells temper
tempers temple temples tempt tempted tempting tempts ten tend tended tender tending tends tennis
tent tenth tents term terms terrible test tested testing tests text texts than thank thanked
thankful thanking thanks that the thee their theirs them theme themes then theories theory there
these they thick thief thieves thin thine thing things think thinking thinks third thirsty thirteen
thirty this thorn thorns those thou though thought thousand thread threads threat threats three
threw thrice thrill thrilled thrills throat throats throne thrones through throw throwing thrown
throws thumb thumbs thunder thursday thus thy tick ticked ticket tickets ticking tickle tickled
tickles tickling ticks tide tides tidy tie tied ties tiger tigers tight tile tiles till time times
timid tin tins tiny tip tipped tipping tips tired tissue tissues title titles to toad toads toast
toasts today toe toes together toil toiled toilet toilets toiling toils told tomato tomatoes tomb
tombs
tomorrow ton tone tones tongue tongues tonight tons too took tool tools tooth top topaz topic topics
topped topping tops torch torches tore torn toss tossed tosses tossing total touch touched touches
touching tough tourist tourists toward towards towel towels tower towers town towns toy toys trace
traced traces tracing track tracks tractor tractors trade traded trades trading traffic trail trails
train trained training trains tranquil trap trapped trapping traps travel traveled travels tray
trays tread treading treads treasure treat treated treating treats tree trees tremble trembled
trembles trend trends trial trials tribe tribes trick tricks tricky tried tries trim trimmed
trimming trims trip tripped tripping trips trod troll trolls trophies trophy trot trots trotted
trotting trouble troubles trout truck trucks true truly trumpet trumpets trunk trunks trust trusted
trusting trusts truth try trying tub tube tubes tubs tuesday tug tugged tugging tugs tulip tulips
tumble tumbled tumbles tumbling tuna tunas tune tunes tunic tunics tunnel tunnels turn turned
turning turnip turnips turns turtle turtles twelve twenty twice twig twigs twin twinkle twinkled
twinkles twins twist twisted twisting twists twitch twitched twitches two tying type typed types
typical typing

ugh ugly umbrella unable uncle uncles under undo unfair unhappy unicorn unicorns union unions unique
unit unite united unites uniting units universe unkind unknown unless unlike unlock unlocked unlocks
unseen until unto unusual up update updated updates updating upon upper upset upstairs upward urban
urge urged urgent urges urging urn urns us use used useful useless user users uses using usual
usually utter

vacant vacuum vacuums vague vain vale vales valid valley valleys value values van vanish vanished
vanishes vans varied varies various vary varying vase vases vast vat vats vault vaults vehicle
vehicles veil veils vein veins vellum velvet verb verbs verse verses version versions very vessel
vessels vest vests vex vexed vexes vexing via vicar vicars victim victims victory video videos view
viewed viewing views village villages villain villains vine vines violet violets violin violins
viper vipers virtue virtues virus viruses visible vision visions visit visited visiting visitor
visitors visits vital vivid vixen vixens voice voices void volcano volcanos volume volumes vote
voted votes voting vow vowed vowel vowels vowing vows voyage voyages

wade waded wades wading waffle waffles wag wage wages wagged wagging wagon wagons wags wail wailed
wailing wails waist waists wait waited waiter waiters waiting waits wake wakes waking walk walked
walking walks wall wallet wallets walls walnut walnuts waltz waltzed waltzes waltzing wand wander
wandered wanders wands want wanted wanting wants war warm warmed warming warms warmth warn warned
warning warns warrior warriors wars wary was wash washed washes washing wasp wasps waste wasted
wastes wasting watch watched watches watching water waters wave waved waves waving wavy wax waxes
waxy way ways we weak wealth wealthy weapon weapons wear wearing wears weary weasel weasels weather
weave weaves weaving web webs wed wedding weddings weed weeds week weekend weekends weeks weep
weeping weeps weigh weighed weighing weighs weight weird welcome welcomed welcomes well wells went
wept were west wet whale whales what whatever wheat wheel wheels wheeze wheezed wheezes wheezing
when whenever where wherever whether which while whim whims whip whipped whipping whips whisker
whiskers whiskey whisper whispers whistle whistled whistles white who whoever whole whom whose why
wick wicked wicks wide widely widow widows width wife wig wiggle wiggled wiggles wiggling wigs wild
will willing willow willows wills wily win wind window windows winds windy wine wines wing wings
wink winked winking winks winner winners winning wins winter winters wipe wiped wipes wiping wire
wires wisdom wise wisely wiser wish wished wishes wishing wit witch witches with within without wits
witty wives wizard wizards wobble wobbled wobbles wobbling woe woke woken wolf wolves woman women
won wonder wondered wonders wood wooden woods wool word words wore work worked worker workers
working works world worlds worm worms worn worried worries worry worrying worse worst worth worthy
would wound wounds wove woven wow wrap wrapped wrapping wraps wrath wreck wrecked wrecking wrecks
wren wrens wriggle wriggled wriggles wrist wrists write writer writers writes writing written wrong
wrote wry

yacht yachts yak yaks yam yams yank yanked yanking yanks yap yapped yapping yaps yard yards yarn
yarns yawn yawned yawning yawns ye yea year yearn yearned yearning yearns years yell yelled yelling
yellow yells yelp yelped yelping yelps yes yet yew yews yield yielded yielding yields yogurt yoke
yokes yolk yolks yonder yore you young younger your yours yourself youth yowl yowled yowling yowls
yum yummy

zany zap zapped zapping zaps zeal zebra zebras zenith zeniths zephyr zephyrs zero zest zesty zigzag
zigzags zinc zip zipped zipper zippers zipping zips zither zithers zodiac zodiacs zombie zombies
zone zones zoo zoom zoomed zooming zooms zoos
