aah aahs abate abated abbey abbeys abbot abbots abet abets abetted abetting abide able abler ablest
ably abode abodes about above accent accept accepted accepting accepts access ace aced aces ache
ached aches aching acid acids acing acorn acorns acre acres across act acted acting action actions
actor actors acts acute adage adages adapt adapted adapting adapts add added adder adders addict
adding address adds adept adhere admit admits admitted admitting adopt adopted adopting adopts adore
adored adores adoring adorn adorned adorning adorns adult adults aerial afar affect afford afoot
afore afraid aft after again agape agate age aged agenda agent agents ages agile aging aglow ago
agree agreed agreeing agrees aha ahead ahem ahoy aid aide aided aides aiding aids ail ailed ailing
ails aim aimed aiming aims air aired airing airs aisle aisles ajar akin alarm alarms alas album
albums alder alders ale alert alerted alerting alerts ales algae alias alibi alibis alien aliens
alike alive all allege allele alley alleys allot allow allowed allowing allows alloy ally almost
alms aloe aloes aloft aloha alone along aloof aloud alpaca alpha also altar altars alter altered
altering alters alto altos alum always amass amassed amasses amassing amaze amazed amazes amazing
amber amble ambled ambles ambling amen amend amended amending amends amens amid amiss amok among amp
ample amps amuse amused amuses amusing and anew angel angels anger angered angering angers angle
angles angry animal animals ankle ankles annals annex annoy annoyed annoying annoys annual anoint
anon answer answered answering answers ant ante antenna antennas antes anthem anthems anti antic
antics antler antlers ants anvil anvils any anyone aorta apart ape apes apex apiece app appeal
appealed
appealing appeals appear appeared appearing appears appease apple apples applied applies apply
applying apps apron aprons apse apses apt aqua arc arcade arch arched arches arching arcs ardent are
area
areas arena arenas argue argued argues arguing aria arias arid arise arises arising arm armada armed
armies arming arms army aroma aromas arose around array arrays arrears arrest arrested arresting
arrests arrive arrived arrives arriving arrow arrows art artist artists arts arty ash ashen ashes
ashore ashy aside ask asked askew asking asks asleep aspen aspens assassin assassins assay assent
assert asserted asserting asserts assess assessed assesses assessing asset assets assign assist
assisted assisting assists assume assumed assumes assuming assure aster asters ate atlas atlases
atoll atom atoms atone atoned atones atoning atop attach attached attaches attaching attack attacked
attacking attacks attain attend attended attending attends attest attested attesting attests attic
attics attire attract audio aunt aunts aura auras author authors auto autos autumn avail avatar
avatars avenue avenues avert averted averting averts avid avocado avoid avoided avoiding avoids
await awaited awaiting awaits awake awaken award awarded awarding awards aware awash away awe awed
awes awful awing awoke awry axe axes axis axle axles aye ayes
baa baaed baaing baas babble babbled babbles babbling babe babes babies baboon baboons baby back
backed backing backs bacon bad bade badge badges badly bag bagel bagels bagged bagging baggy bags
bah bail bailed bailing bails bait baited baiting baits bake baked baker bakers bakes baking bald
bale bales balk balked balking balks ball ballad ballads ballet ballets balloon balloons ballot
ballots balls balm balms balmy bam bamboo bamboos ban banal banana bananas band bandana bandanas
bands bane bang banged banging bangs banjo banjos bank banked banker bankers banking banks banned
banner banners banning bans bar barb barbed barber barbers barbs bard bards bare bared barer bares
barest barge barges baring bark barked barking barks barn barns baron barons barred barrel barrels
barren barring bars basal base based bases bash bashed bashes bashing basic basil basin basing
basins basis bask basked basket baskets basking basks bass basses baste basted bastes basting bat
batch bath bathe bathed bather bathers bathes bathing baths baton batons bats batted batter batters
batting battle battled battles battling batty bawl bawled bawling bawls bay bays beach beaches bead
beads beady beak beaks beam beamed beaming beams bean beans bear beard beards bearing bears beast
beasts beat beater beaters beating beats beau beaus beaver beavers became become bed bedded bedding
beds bee beech beeches beef beefy been beep beeped beeping beeps beer beers bees beet beetle beetles
beets before beg began begged begging begin beginning begins begs begun behave behind beige being
believe bell belle belles bellies bells belly belong belonged belonging belongs below belt belts
bench benches bend bending bends bent beret berets berries berry beset beside best bet beta bets
better betting between bevy beyond bias biased biases biasing bib bibs bid bidding bide bided bides
biding bids big bigger biggest bike biked bikes biking bikini bile bill billed billing bills bin
bind binding binds bingo bins birch birches bird birds birth births bison bit bite bites biting bits
bitten bitter black blacker blackest blade blades blah blame blamed blames blaming bland blank blare
blared blares blaring blast blasted blasting blasts blaze blazed blazes blazing bleak bleat bleated
bleating bleats bled bleed bleeding bleeds bleep bleeped bleeping bleeps blend blended blending
blends bless blessed blesses blessing blew blimp blind blink blinked blinking blinks blip bliss blob
blobs bloc block blocked blocking blocks blocs blog blogs blond blood bloom bloomed blooming blooms
blossom blot blots blotted blotting blow blowing blown blows blue bluer blues bluest blur blurred
blurring blurs blush blushed blushes blushing boa boar board boarded boarding boards boars boas
boast boasted boasting boasts boat boater boaters boats bob bobbed bobbin bobbing bobbins bobs bode
boded bodes bodies boding body bog bogs boil boiled boiling boils bold bolder boldest bolt bolted
bolting bolts bomb bombed bombing bombs bonbon bonbons bond bonded bonding bonds bone bones bongo
bongos bonnet bonnets bonus bonuses bony boo booed boohoo booing book booked booking books boom
boomed booming booms boon boons boos boost boosted boosting boosts boot booted booth booths booting
boots bop bopped bopping bops bore bored bores boring born borrow borrowed borrowing borrows boss
bossed bosses bossing bossy both bottle bottles bottom bottoms bough bounce bounced bounces bouncing
bound bout bouts bow bowed bowing bowl bowled bowling bowls bows box boxed boxes boxing boy boys bra
brace braced bracelet bracelets braces bracing brad brads brag bragged bragging brags braid braided
braiding braids brain brains brake braked brakes braking bran brand branded branding brands bras
brass brat brats brave braved braver braves bravest braving bravo bray bread breads break breaking
breaks bred breed breeding breeds breeze brew brewed brewing brews briar brick bricks bride brides
bridge bridges brie brief briefer briefest brig bright brighter brightest brigs brim brims brine
bring bringing brings brink brisk broad broke bronze brood brook brooks broom brooms broth brother
broths brow brown brows brush brushed brushes brushing bubble bubbles buck bucked bucket buckets
bucking bucks bud budded buddies budding buddy buds buff buffed buffing buffs bug bugged bugging
bugs build building builds built bulb bulbs bulk bulky bull bulls bully bump bumped bumping bumps
bumpy bun bunch bunk bunks bunnies bunny buns bunt bunted bunting bunts buoy buoys buried buries
burn burned burning burns burnt burp burped burping burps burr burrs burst bursting bursts bury
burying bus buses bush bushes bushy busier busiest bust busted busting busts busy but butt butted
butter butters butting button buttons butts buy buying buys buzz buzzed buzzes buzzing bye byte
bytes
cab cabana cabin cabins cable cables cabs cacao cache cactus cad cadet cadets cads cafe cafes cage
caged cages caging cake cakes call called calling calls calm calmed calmer calmest calming calms cam
came camel camels cameo cameos camp camped camper campers camping camps cams can canal canals cancan
candies candle candles candy cane canes cannon cannons cannot canny canoe canoes cans cantata
cantatas canvas cap cape caper capers capes capped capping caps car carat carats caravan card cards
care cared career carefree carer carers cares caress caressed caresses caressing cargo cargos caring
carol carols carp carpet carpets carps carried carries carrot carrots carry carrying cars cart
carted carting carton cartons carts carve carved carves carving case cases cash cashed cashes cashew
cashing cask casks cassette cassettes cast casting castle castles casts casual cat catch catcher
catchers catches catching cater catered catering caters cats cattle catty caught cause caused causes
causing cave caved caves caving caw cawed cawing caws cease ceased ceases ceasing cedar cedars cede
ceded cedes ceding celery cell cellar cellars cello cellos cells cement cent center centers cents
cereal cereals chain chained chaining chains chair chairs chalk champ chance chanced chances
chancing change changed changes changing chant chanted chanting chants chaos chap chaps char charge
charged charges charging charm charmed charming charms charred charring chars chart charted charting
charts chase chased chases chasing chat chats chatted chatting cheap cheaper cheapest cheat cheated
cheating cheats check checked checking checks cheek cheeks cheep cheeped cheeping cheeps cheer
cheered cheering cheers cheery cheese cheeses cheetah chef chefs cherries cherry chess chest chests
chew chewed chewing chews chewy chic chick chicks chief chiefs child chili chill chilled chilling
chills chime chimed chimes chiming chin china chins chip chipped chipping chips chirp chirped
chirping chirps chit chits chive choice choices choir choirs choke choked chokes choking chomp
chomped chomping chomps choose chooses choosing chop chopped chopping chops chord chords chore
chores chose chosen chow chug chugged chugging chugs chum chums chunk churn cider ciders cinema
circle circles cite cited cites cities citing city civic civil clad claim claimed claiming claims
clam clamp clams clan clang clank clans clap clapped clapping claps clash clashed clashes clashing
clasp clasped clasping clasps class classes classic clause clauses claw clawed clawing claws clay
clean cleaned cleaner cleanest cleaning cleans clear cleared clearer clearest clearing clears cleat
cleats clef clefs clerk clerks clever click clicked clicking clicks cliff cliffs climb climbed
climbing climbs cling clinging clings clink clip clipped clipping clips cloak clock clocks clod
clods clog clogged clogging clogs clone cloned clones cloning close closed closer closes closest
closet closing clot cloth cloths clots clotted clotting cloud clouds clove clover clovers cloves
clown clowns club clubs clue clues clump clung coach coaches coal coals coast coasts coat coated
coating coats coax coaxed coaxes coaxing cob cobra cobras cobs cocoa cocoas cocoon cocoons cod coda
codas code coded codes coding coffee cog cogs coif coifs coil coiled coiling coils coin coins cola
colas cold colder coldest collar collars collect college colon colons color colored coloring colors
colt colts column columns coma comas comb combed combing combs come comedy comes comet comets comfy
comic comics coming comma commas common con conch concoct condo condos cone cones conned conning
cons coo cooed cooing cook cooked cookie cookies cooking cooks cool cooled cooler coolest cooling
cools coop coops coos coot coots cop cope coped copes copied copies coping copper cops copy copying
coral corals cord cords core cores cork corks corn corner corners corns corny corral cosmos cost
costing costs cosy cot cots cotton cottons couch couches cough coughed coughing coughs could count
counted counting counts course courses court courts cousin cousins cove coven cover covered covering
covers coves cow cowl cowls cows coy cozier coziest cozy crab crabs crack cracked cracking cracks
cradle craft crafted crafting crafts crag crags cram crammed cramming cramp crams crane cranes crank
crash crashed crashes crashing crass crate crater craters crates crave craved craves craving crawl
crawled crawling crawls crayon crayons craze crazy creak creaked creaking creaks cream creams crease
creased creases creasing create created creates creating credit credited crediting credits credo
creed creek creeks creep creeping creeps crepe crepes crept cress crest crests crew crews crib cribs
cried cries crime crimes crisp crisper crispest critic critics critter croak croaked croaking croaks
crone crook crooks croon crop cropped cropping crops cross crossed crosses crossing crow crowd
crowded crowding crowds crown crowned crowning crowns crows crud crude cruel crumb crumbs crush
crushed crushes crushing crust crusts cry crying cub cube cubes cubs cuckoo cuckoos cud cuddle
cuddled cuddles cuddling cue cued cues cuff cuffs cuing cult cults cup cupped cupping cups curb
curbed curbing curbs curd curds cure cured cures curing curl curled curling curls curly curry curse
cursed curses cursing curt curve curved curves curving cut cute cuter cutest cuts cutting cyan cycle
cycles czar czars
dab dabbed dabbing dabs dad daddies daddy dads daft daily dainty dairy dais daisies daisy dale dales
dally dam damage dame dames dammed damming damp damper dampest dams dance danced dancer dancers
dances dancing dandy dang danger dank dare dared dares daring dark darker darkest darn darned
darning darns dart darted darting darts dash dashed dashes dashing data date dated dates dating dawn
dawns day days daze dazed dazes dazing dazzle dead deaden deaf deafen deal dealer dealers dealing
deals dealt dean deans dear dearer dearest dears death debate debated debates debating debit debt
debts debut decade decal decay deceit decent decide decided decides deciding deck decks deco decode
decoded decodes decoding decor decoy decree decreed decreeing decrees deed deeded deeding deeds deem
deemed deeming deems deep deepen deeper deepest deeply deer defeat defeated defeating defeats defend
defended defending defends defense defer deferred deferring defers defied defies define defined
defines defining deft defy defying degree degrees deign delay delayed delaying delays delete deleted
deletes deleting deli delight delis dell dells delta deltas delve demo demon demons demos den denied
denies denim denote denoted denotes denoting dens dense denser densest dent dental dented denting
dents deny denying depend depended depending depends depot depth desert deserted deserting deserts
deserve deserved deserves deserving desire desired desires desiring desist desk desks dessert
desserts detail detect detected detecting detects deter deterred deterring deters detest detested
detesting detests device devil devils devote dew dewy dial dialed dialing dials diaries diary dice
diced dices dicing did die died dies diet dieted dieting diets differ dig digging digit digits digs
dill dim dime dimes dimmed dimmer dimmest dimming dims din dine dined diner diners dines ding dinged
dinging dings dining dinned dinner dinners dinning dins diode diodes dip dipped dipping dips dire
direct dirt dirty disc disco discos discs dish dishes disk disks ditch ditches ditto ditty diva
divas dive dived diver divers dives divide divided divine diving dizzy dock docked docking docks
doctor dodge dodged dodges dodging dodo dodos doe does dog dogs doing dole doled doles doling doll
dollar dollars dollies dolls dolly dome domes domino don donate donated donates donating done donned
donning donor donors dons donut donuts doodle doodled doodles doodling doom doomed dooming dooms
door doors dope dorm dorms dose doses dost dot dote doted dotes doth doting dots dotted dotting
dotty double doubt doubted doubting doubts dough dour dove doves down downed downing downs downy
doze dozed dozen dozens dozes dozing drab draft drafted drafting drafts drag dragged dragging dragon
dragonfly dragons drags drain drained draining drains drama dramas drank drape draped drapes draping
drat draw drawer drawers drawing drawn draws dread dreaded dreading dreads dream dreamed dreamer
dreamers dreaming dreams dreary dregs dress dressed dresser dressers dresses dressing drew dried
drier dries driest drift drifted drifting drifts drill drilled drilling drills drink drinking drinks
drip dripped dripping drips drive driven drives driving drone drones drool drooled drooling drools
droop drooped drooping droops drop dropped dropping drops drove drown drowned drowning drowns drum
drummed drumming drums drunk dry dryer dryers drying dual dub dubbed dubbing dubs duck ducked
ducking ducks dud dude dudes duds due duel duels dues duet duets duh duke dukes dull dulled duller
dullest dulling dulls dumb dump dumped dumping dumps dune dunes dunk dunked dunking dunks duo duos
dupe duped dupes duping during dusk dust dusted dusting dusts dusty duties duty dwarf dwell dweller
dwellers dwelling dwells dwelt dye dyed dyeing dyer dyers dyes dying
each eager eagle eagles ear earl earlier earliest earls early earn earned earnest earning earns
earring ears earth ease eased easel easels eases easier easiest easily easing east eastern easy eat
eaten eater eaters eating eats eave eaves ebb ebbed ebbs ebony echo echoed echoes eddies eddy edge
edged edges edging edgy edit edited editing editor editors edits eek eel eels eerie eerier eeriest
effect effort egg eggs ego egos egret egrets eider eight eighteen eights either eke eked ekes eking
elapse elate elated elates elating elbow elbows elder elders eldest elect elected electing elects
elegant elegy element elements elevate eleven elevens elf elfin elide elided elides eliding elite
elites elk elks elm elms elope eloped elopes eloping else elude eluded eludes eluding elves email
emailed emailing emails embed ember embers emblem emcee emcees emerge emerged emerges emerging emit
emits emitted emitting emote emoted emotes emoting empty emu emus enable enabled enables enabling
enact enamel end endear endeared endearing endears ended ending endless ends enemies enemy energy
engine engines enjoy enjoyed enjoying enjoys enough ensue ensued ensues ensuing ensure ensured
ensures ensuring enter entered entering enters entire entity entree entries entry envied envies envy
envying eon eons epee epees epic epics equal era eras erase erased eraser erasers erases erasing ere
erect erected erecting erects erode eroded erodes eroding err errand errant erred erring error
errors errs erupt erupted erupting erupts escape escaped escapes escaping essay essays essence
estate estates esteem esteemed esteeming esteems ester esters eternal ether ethic evade evaded
evades evading eve even evened evening evens event events ever every eves evil evils evoke evoked
evokes evoking ewe ewer ewers ewes exact exam exams exceed exceeded exceeding exceeds excel excess
exert exile exist existed existing exists exit exited exiting exits expect expected expecting
expects expel expert extend extended extending extends extra eye eyed eyes
fable fables face faced faces facing fact factor factors facts fad fade faded fades fading fads fail
failed failing fails faint fainted fainting faints fair fairer fairest fairies fairs fairy faith
fake faked fakes faking fall falling falls false fame family famous fan fancy fang fangs fanned
fanning fans far fare fared fares faring farm farmed farmer farmers farming farms fast fasted faster
fastest fasting fasts fat fatal fate fates father fathers fatten fatter fattest fatty fault favor
favored favoring favors fawn fawns fax fear feared fearing fears feast feasted feasting feasts feat
feats fed fee feeble feed feeder feeders feeding feeds feel feeler feelers feeling feels fees feet
fell fellow felt female femur fen fence fenced fences fencing fend fended fender fenders fending
fends fens feral fern ferns ferret ferrets ferries ferry feta fetch fetched fetches fetching fete
fetes feud feuded feuding feuds fever fevers few fewer fewest fez fib fibbed fibbing fiber fibs
fiddle fiddles field fields fiend fiery fiesta fife fifes fifteen fifth fifty fig fight fighting
fights figs file filed files filing fill filled filling fills film filmed filming films fin final
finch find finder finders finding finds fine fined finer fines finest finger fingers fining finish
finite fins fir fire fired fires firing firm firmer firmest firms firs first fish fished fishes
fishing fishy fist fists fit fits fitted fitter fittest fitting five fives fix fixed fixes fixing
fizz fizzed fizzes fizzing fizzy flag flags flair flake flakes flaky flame flamed flames flaming
flap flapped flapping flaps flare flared flares flaring flash flashed flashes flashing flask flasks
flat flatter flattest flaw flaws flax flea fleas fleck fled flee fleece fleeing flees fleet fleets
flesh flew flex flexed flexes flexing flick flies fling flinging flings flint flip flipped flipping
flips flit flits flitted flitting float floated floating floats flock flocks floe floes flood
flooded flooding floods floor floors flop flopped flopping flops flora floss flour flow flowed
flower flowers flowing flown flows flu flue fluff fluid fluke flung flush flute flutes flux fly
flyer flying foal foals foam foamed foaming foams foamy fob fobs focus foe foes fog fogged fogging
foggy fogs foil foiled foiling foils fold folded folding folds folk folks follow followed following
follows folly fond fonder fondest font fonts food foods fool fooled fooling fools for force forced
forces forcing ford forded fording fords fore forest forever forge forged forges forget forging fork
forks form formed forming forms fort forte forth forts forty forum fossil fossils foul fouled
fouling fouls found four fours fowl fowls fox foxes foyer frail frame framed frames framing frank
freak free freed freeing freely freer frees freest freeze freezer freezes freezing fresh fresher
freshest fret frets fretted fretting friar fried friend friends fries frill frills fro frock frog
frogs from frond front frost frosted frosting frosts froth frown frowned frowning frowns froze
frozen fruit fruits fry frying fudge fuel fueled fueling fuels full fuller fullest fully fume fumed
fumes fuming fun fund funded funding funds fungi funnier funniest funny fur furry furs fury fuse
fused fuses fusing fuss fussed fusses fussing fussy future fuzz fuzzy
gab gabbed gabbing gabs gaff gaffs gag gagged gagging gaggle gags gain gained gaining gains gait
gaits gal gala galas gale gales gall galled galling gallon galls gals game games gamma gang gangs
gap gape gaped gapes gaping gaps garage garages garb garden gardens garlic gas gases gash gasp
gasped gasping gasps gassy gate gates gather gathered gathering gathers gator gaudy gauge gauze gave
gay gaze gazed gazes gazing gear gears gecko geckos gee geek geeks geese gel gels gem gems gene
genes genie genies genre genres gent gentle gently gents geode geodes germ germs get gets getting
ghost ghosts giant giants giddy gift gifts gig giggle giggled giggles giggling gigs gild gilded
gilding gilds gill gills gilt gin ginger gins girl girls gist give given giver givers gives giving
glade glades gland glare glared glares glaring glass glasses glaze gleam gleamed gleaming gleams
glean glee glen glens glib glide glided glides gliding glint glitter gloat globe globes gloom glory
gloss glove gloves glow glowed glowing glows glue glued glues gluing glum gnat gnats gnaw gnawed
gnawing gnaws gnome gnomes gnu gnus goal goals goat goats gob gobble gobbled gobbles gobbling goblin
gobs god goddess gods goes goggles going gold golden golf golfed golfing golfs golly gone gong gongs
goo good goods gooey goof goofed goofing goofs goofy goose gore gored gores gorge goring gory gosh
gossip got gourd gown gowns grab grabbed grabbing grabs grace graced graces gracing grad grade
graded grades grading grads grain grains gram grammar grams grand granny grant granted granting
grants grape grapes graph graphs grasp grasped grasping grasps grass grasses grate grated grates
grating grave graves gravy gray graze grazed grazes grazing grease great greater greatest greed
greedy green greener greenest greens greet greeted greeting greets grew grey grid grids grief grill
grilled grilling grills grim grime grin grind grinding grinds grinned grinning grins grip gripe
gripped gripping grips grit groan groaned groaning groans groom groomed grooming grooms gross grotto
grottos ground group groups grove groves grow growing growl growled growling growls grown grows
growth grub grubs gruff grunt grunted grunting grunts guard guarded guarding guards guava guess
guessed guesses guessing guest guests guide guided guides guiding guild guilt guitar gulf gulfs gull
gulls gully gulp gulped gulping gulps gum gummed gumming gummy gums gun gunned gunning guns guppy
guru gurus gush gushed gushes gushing gust gusto gusts gusty gut guts guy guys gym gyms
habit habits hack hacked hacking hacks had hag hags hail hailed hailing hails hair hairs hairy hale
half hall halls halo halos halt halted halting halts halve ham hammer hams hand handed handing
handle handled handles handling hands handy hang hanging hangs happen happened happening happens
happier happiest happy harass harassed harasses harassing harbor hard harder hardest hardy hare
hares harm harmed harming harms harp harps harsh hart harts has hash hashed hashes hashing hasp
hasps hassle haste hasty hat hatch hatched hatches hatching hate hated hates hath hating hats haul
hauled hauling hauls haunt haunted haunting haunts have haven havens hawk hawks hay haze hazel hazy
head headed heading heads heal healed healer healers healing heals health heap heaped heaping heaps
hear heard hearing hears heart hearth hearts heat heated heater heaters heath heating heats heave
heaved heaven heaves heaving heavy heck hedge hedges heed heeded heeding heeds heel heels heft hefty
height heir heirs held hello helm helmet helmets helms help helped helper helpers helping helps hem
hemmed hemming hemp hems hen hence henna hens her herb herbs herd herded herding herds here hereby
hero heroes heron herons hers hew hewed hewn hews hex hexes hey hiccup hid hidden hide hides hiding
high higher highest hike hiked hiker hikers hikes hiking hill hills hilly hilt hilts him hind hinds
hinge hinges hint hinted hinting hints hip hippo hippos hips hire hired hires hiring his hiss hissed
hisses hissing hit hitch hits hitting hive hives hmm hoard hoarded hoarding hoards hoax hob hobbies
hobby hobo hobos hobs hock hocks hoe hoed hoeing hoes hog hogs hoist hold holding holds hole holes
hollow holly holy home homes hone honed hones honest honey honeys honing honk honked honking honks
honor honored honoring honors hood hoods hoof hoofs hook hooked hooking hooks hoop hoops hoorah
hooray hoot hooted hooting hoots hop hope hoped hopes hoping hopped hopping hops horde horn horns
horror horrors horse horses hose hoses host hosted hosting hosts hot hotel hotels hotly hotter
hottest hound hounds hour hours house houses hover hovered hovering hovers how howl howled howling
howls hub hubbub hubs hue hues hug huge huger hugest hugged hugging hugs huh hulk hulks hull hulls
hum human humans humble humid hummed humming humor hump humps hums hunch hung hunger hungry hunk
hunks hunt hunted hunter hunters hunting hunts hurl hurled hurling hurls hurrah hurried hurries
hurry hurrying hurt hurting hurts hush hushed hushes hushing husk husks husky hut hutch huts hyena
hyenas hymn hymns hype
ice iced ices icicle icicles icier iciest icily icing icon icons icy idea ideal ideals ideas idle
idled idles idling idol idols iffy igloo igloos ignore ignored ignores ignoring ilk ill ills image
images imitate imitated imitates imitating immense imp import imported importing imports imps inane
inch inched inches inching indeed index indoor inept inert infant infer initiate initiated initiates
ink inked inking inks inky inlet inlets inn inner inns input insect insects insert inserted
inserting inserts inset inside insist insisted insisting insists insole insoles instant instead
intend intended intending intends intense intent inter interest interests intern into invent
invented inventing invents invite invited invites inviting ion ions iota irate ire iris irises irk
irked irking irks iron ironed ironing irons irony irritate irritated irritates island islands isle
isles issue issued issues issuing itch itched itches itching itchy item items its itself ivory ivy
jab jabbed jabbing jabs jacket jackets jade jail jailed jailing jails jam jamb jambs jammed jamming
jams jar jarred jarring jars jaw jaws jay jays jazz jazzy jean jeans jeep jeeps jeer jeered jeering
jeers jellies jelly jerk jerked jerking jerks jest jested jester jesting jests jet jets jetted
jetting jetty jewel jewels jib jibs jiffy jig jigs jingle jinx jive jived jives jiving job jobs jog
jogged jogging jogs join joined joining joins joint joke joked joker jokers jokes joking jolly jolt
jolted jolting jolts jot jots jotted jotting joy joys judge judged judges judging judo jug jugs
juice juices juicy jumbo jump jumped jumping jumps jumpy jungle junior junk juries jury just jut
juts jutted jutting
kale karma kayak kayaks kazoo kazoos kebab keel keels keen keener keenest keep keeper keepers
keeping keeps keg kegs kelp kennel kennels kept kernel kettle kettles key keys kick kicked kicking
kicks kid kidded kidding kids kill killed killing kills kiln kilns kilo kilos kilt kilts kin kind
kinder kindest kindle kindly kinds king kings kiss kissed kisses kissing kit kite kites kits kitten
kittens kitties kitty kiwi kiwis knack knead kneaded kneading kneads knee kneel kneeling kneels
knees knelt knew knife knit knits knitted knitting knives knob knobs knock knocked knocking knocks
knoll knot knots knotted knotting know knowing known knows koala koalas
lab label labeled labeling labels labor labs lace laced laces lacing lack lacked lacking lacks lacy
lad ladder ladders laden ladies ladle ladles lads lady ladybug ladybugs lag lagged lagging lagoon
lagoons lags laid lain lair lairs lake lakes lamb lambs lame lamer lamest lamp lamps lance lances
land landed landing lands lane lanes lanky lap lapel lapels lapped lapping laps lapse lapsed lapses
lapsing lard large larger largest lark larks laser lasers lash lashed lashes lashing lass lasses
lasso lassos last lasted lasting lasts latch latched latches latching late lately later latest lathe
lathes latte latter lattes laugh laughed laughing laughs lava lavender law lawn lawns laws lax lay
layer layers laying lays laze lazed lazes lazier laziest lazing lazy lea lead leader leaders leading
leads leaf leafy leak leaked leaking leaks leaky lean leaned leaner leanest leaning leans leap
leaped leaper leapers leaping leaps leapt learn learned learning learns leas lease leased leases
leash leashed leashes leashing leasing least leave leaves leaving led ledge ledges lee leech leek
leeks leer leered leering leers leery lees left leg legal legend legends legs lemon lemons lemur
lemurs lend lender lenders lending lends lens lenses lent lentil less lessee lessen lessened
lessening lessens lesser lesson lessons lessor lessors lest let lethal lets letter letters letting
lettuce levee levees level leveled leveling levels lever levers levy liar liars lice lick licked
licking licks lid lids lie lied liege lien liens lies lieu life lift lifted lifting lifts light
lighter lightest lighting lights like liked likely likes liking lilac lilies lilt lilted lilting
lilts lily limb limbs lime limes limit limited limiting limits limo limos limp limped limping limps
line linear lined linen linens liner liners lines lining link linked linking links lint lion lions
lip lips lisp lisped lisping lisps list listed listen listened listening listens listing lists lit
liter liters lithe little live lived lively liver livers lives livid living lizard llama llamas load
loaded loader loaders loading loads loaf loam loan loaned loaning loans loaves lob lobbed lobbing
lobby lobe lobes lobs local locals loch lock locked locking locks lode lodes lodge lodged lodges
lodging loft lofts lofty log logged logging logic logo logos logs loin loins loll lolled lollies
lolling lollipop lolls lolly lone lonely loner loners long longed longer longest longing longs look
looked looking looks loom loomed looming looms loon loons loop looped looping loops loopy loose
loosen looser loosest loot looted looter looters looting loots lop lope loped lopes loping lopped
lopping lops lord lords lore lorry lose loser losers loses losing loss losses lost lot lots lotto
lottos lotus loud louder loudest lousy love loved lovely lover lovers loves loving low lower lowered
lowering lowers lowest lowly loyal lucid luck lucky lug lugged lugging lugs lull lullaby lulled
lulling lulls lump lumped lumping lumps lumpy lunar lunch lung lunge lungs lurch lure lured lures
luring lurk lurked lurking lurks lush lute lutes lye lying lynx lyre lyres lyric
macaw mace mad madam madams madder maddest made madly magic magma magnet maid maids mail mailed
mailing mails main maize major make maker makers makes making male males mall malls mama mamas mamma
mammal mammals mammas man manage mane manes manga mango mania manly manner manners manor manors
mantel many map maple maples mapped mapping maps mar marble march marched marches marching mare
mares marine mark marked market marking marks maroon marred married marries marring marry marrying
mars marsh marshes mart marts mash mashed mashes mashing mask masked masking masks mason masons mass
mast master masts mat match matched matches matching mate mated mates math mating mats matte matted
matter mattered mattering matters matting mauve max may maybe mayo mayor mayors maze mazes mead
meadow meadows meal meals mealy mean meaner meanest meanie meaning means meant meat meats meaty
medal medals meddle meddled meddles meddling media medic medley medleys meek meeker meekest meet
meeting meets meld melded melding melds melee mellow melodies melody melon melons melt melted
melting melts member members meme memes memo memories memory memos men mend mended mending mends
mental menu menus meow meowed meowing meows mercy mere merely merge merged merges merging merit
merited meriting merits merry mesa mesas mesh meshed meshes meshing mess message messed messes
messing messy met meta metal metals meteor meteors meter meters method metro metros mew mewed mewing
mews mic mice mid middle midst might mild milder mildest mile miles milk milked milking milks milky
mill milled milling mills mime mimed mimes mimic miming mince mind minded minding minds mine mined
miner miners mines mini minim minimum mining mink minks minnow minnows minor mint mints minty minus
minute minutes mire mired mires miring mirror mirrors mirth miser misers miss missed misses missing
mist misted misting mists misty mite mites mitt mitten mittens mitts mix mixed mixer mixes mixing
moan moaned moaning moans moat moats mob mobbed mobbing mobs mocha mock mocked mocking mocks mod
mode model modem modems modern modes modest moist molar mold molded molding molds mole moles molt
molted molting molts mom moment moments mommies mommy moms money monk monkey monks mono monsoon
month months moo mood moods moody mooed mooing moon moons moor moored mooring moors moos moose mop
mope moped mopes moping mopped mopping mops moral morals more morel morels morn morning moss mosses
mossy most mote motel motels motes moth mother mothers moths motif motion motor motors motto mound
mounds mount mounted mounting mounts mourn mouse mouth mouths move moved moves movie movies moving
mow mowed mower mowers mowing mows much muck mud muddy muffin muffins mug mugged mugging muggy mugs
mulch mule mules mull mulled mulling mulls mum mummies mummy mums munch munched munches munching
mural murals murky murmur murmured murmuring murmurs muse mused muses museum mush mushy music musing
musk must musty mute muted mutes muting mutt mutter muttered muttering mutters mutts myself myth
myths
naan nab nabbed nabbing nabs nada nag nagged nagging nags nail nailed nailing nails naive name named
names naming nana nanas nannies nanny nap nape napes napped napping naps narrate narrated narrates
narrating narrow nasal nasty natal nation native natter natty nature naval navel navels navies navy
nay
near nearby neared nearer nearest nearing nearly nears neat neater neatest neatly neck necks nectar
need needed needing needle needles needless needs needy neigh neon nerd nerds nerve nerves nest
nested nesting nestle nestled nestles nestling nests net nets netted netting nettle nettles never
new newer newest newly news newt newts next nib nibble nibbled nibbles nibbling nibs nice nicer
nicest niche nick nicked nicking nicks niece nieces nifty nigh night nights nil nine nines nineteen
ninety ninja ninjas ninny ninth nip nipped nipping nippy nips nit nits noble nobody nod nodded
nodding node nodes nods noel noels noir noise noises noisy nomad none nonsense noodle noodles nook
nooks noon noons noose nooses nope nor norm normal norms north nose noses nosy not notch note noted
notes nothing notice noticed notices noticing noting notion noun nouns nova novel novels now nth nub
nubs nudge nudged nudges nudging numb numbed number numbing numbs nun nuns nurse nursed nurses
nursing nut nuts nutty nylon
oaf oafs oak oaks oar oars oases oasis oat oaten oath oaths oats obey obeyed obeying obeys object
oboe
oboes occur occurred occurring occurs ocean oceans odd odder oddest oddly odds ode odes odor odors
off offer offered offering offers office oft often ogre ogres ohm ohms oil oiled oiling oils okay
okra old olden older oldest olive olives omelet omelets omen omens omit omits omitted omitting once
one ones onion onions only onset onto onyx oodles ooh oohs oops ooze oozed oozes oozing opal opals
open opened opener openers opening opens opera operas opine oppose opt opted opting option options
opts oral orals orange oranges orb orbit orbited orbiting orbits orbs orca orcas order ordered
ordering orders ore ores organ organs oriole other otter otters ouch ought ounce ounces our ours
oust out outdo outer outs oval ovals oven ovens over overt owe owed owes owing owl owls own owned
owner owners owning owns oyster ozone
pace paced paces pacing pack packed packing packs pact pacts pad padded padding paddle paddled
paddles paddling paddy pads page paged pages paging paid pail pails pain pained paining pains paint
painted painter painters painting paints pair paired pairing pairs pajamas pal palace palaces pale
paler palest palette palettes pallet palm palms pals pan panda pandas pane panel panels panes pang
pangs panned panning pans pansies pansy pant panted panting pants papa papas papaya papayas paper
papers parade parades parcel pardon pare pared parent parents pares paring park parka parked parking
parks parrot parrots parse parsed parses parsing part parted parties parting parts party pass passed
passes passing past pasta pastas paste pasted pastel pastes pasting pasts pasty pat patch patched
patches patching pate patent patents pates path paths patio patios pats patted patter pattered
pattering pattern patters patting patty pause paused pauses pausing pave paved paves paving paw
pawed pawing paws pay paying pays pea peace peach peaches peak peaked peaking peaks peal pealed
pealing peals peanut pear pearl pearls pears peas peat pebble pebbles pecan pecans peck pecked
pecking pecks pedal pedals peek peeked peeking peeks peel peeled peeler peelers peeling peels peep
peeped peeping peeps peer peered peering peers peeve peeves peewee peg pegged pegging pegs pellet
pelt pelted pelting pelts pen pence pencil pencils penne penned pennies penning penny pens peonies
peony people pep pepped pepper peppers pepping peppy peps per perch perched perches perching peril
period perk perks perky person persons pert pesky pest pester pestered pestering pesters pesto pests
pet petal petals petite petrel petrels pets petted petting petty pew pews phase phases phone phoned
phones phoning photo photos phrase phrases piano pianos pic pick picked picking pickle picks picky
picnic pics pie piece pieces pier piers pies piety pig pigeon piggy pigs pike pikes pile piled piles
piling pill pillow pillows pills pilot pilots pin pinch pinched pinches pinching pine pined pines
ping pinged pinging pings pining pink pinks pinky pinned pinning pins pint pinto pints pip pipe
piped pipes piping pips pirate pirates pit pita pitas pitch pitched pitches pitching pits pitted
pitting pity pivot pixel pixels pixie pixies pizza pizzas place placed places placing plaid plain
plainer plainest plait plan plane planes planet planets plank planks planned planning plans plant
planted planter planters planting plants plate plates platter platters play played player players
playing plays plaza plea plead pleaded pleading pleads pleas please pleased pleases pleasing pleat
pleated pleating pleats plod plodded plodding plods plop plopped plopping plops plot plots plotted
plotting plow plowed plowing plows ploy pluck plucked plucking plucks plug plugged plugging plugs
plum plume plumes plump plums plus plush ply pocket pockets pod pods poem poems poet poets point
pointed pointing points poise poised poises poising poke poked pokes poking polar pole poles polka
poll polled pollen polling polls polo polos pomp pompom pond ponds ponies pony pooch poodle poodles
pooh pool pooled pooling pools poor poorer poorest pop pope popes popped popper poppies popping
poppy pops porch porches pore pored pores poring pork port ports pose posed poser posers poses posh
posing posse possess possessed possesses post posted poster posters posting posts posy pot potato
potion pots potted potter potters potting pouch pouches pounce pounced pounces pouncing pound
pounded pounding pounds pour poured pouring pours pout pouted pouting pouts pow powder power powered
powering powers pox praise praised praises praising pram prams prank prawn pray prayed praying prays
preen preened preening preens prefer preferred prefers prep prepare prepared prepares preparing
prepped prepping preps present presented presents preserve preserved preserves press pressed presses
pressing pretend pretended pretends pretty pretzel prey price priced prices pricing pride prides
pried pries prim prime prince princes print printed printer printers printing prints prior prism
prisms prize prizes pro probe probed probes probing prod prodded prodding prods prom proms prone
proof prop proper propped propping props pros prose proud prouder proudest prove proved proves
proving prow prowl prowled prowling prowls prows prune pruned prunes pruning pry prying pub pubs
puck pucks puddle puddles puff puffed puffing puffs puffy pull pulled pulling pulls pulp pulse
pulsed pulses pulsing puma pumas pump pumped pumping pumps pun punch punched punches punching punk
puns punt punted punting punts puny pup pupa pupae pupil pupils puppet puppets puppies puppy pups
pure puree purees purer purest purple purr purred purring purrs purse purses push pushed pushes
pushing put puts putt putted putting putts puzzle puzzles
quack quacked quacking quacks quail quake quaked quakes quaking quart quay queen queens query quest
quests queue quick quicker quickest quiet quieter quietest quill quills quilt quilts quip quipped
quipping quips quirk quit quite quits quitting quiz quote quoted quotes quoting
rabbi rabbit rabbits rabble raccoon race raced racer racers races racing rack racks radar radars
radiator radiators radii radio radios raft rafts rag rage raged rages ragged raging rags raid raided
raider raiders raiding raids rail rails rain rainbow rained raining rains rainy raise raised raises
raisin raising raisins rake raked rakes raking rallied rallies rally rallying ram ramen rammed
ramming ramp ramps rams ran ranch ranches random rang range ranges rank ranked ranking ranks rant
ranted ranting rants rap rapid rapped rapping raps rapt rare rarely rarer rarest rash rasher rashers
rasp rasped rasping rasps rat rate rated rater rates rather rating ratio ratios rats rattle rattled
rattles rattling ratty rave raved raven ravens raves raving raw rayon raze razed razes razing razor
razors reach reached reaches reaching react reacted reacting reacts read reader readers reading
reads ready real really realm realms ream reamed reaming reams reap reaped reaper reapers reaping
reaps rear reared rearing rears reason reasoned reasoning reasons rebel rebelled rebelling rebels
recap recede receded recedes receding recent recess recesses recipe recipes recite recited recites
reciting record recorded recording records recur red redden redder reddest redeem redeemed redeemer
redeemers redeeming redeems redid redo reds reed reeds reedy reef reefs reel reeled reeling reels
reenter ref refer referee referees referred referring refers refs refuse refused refuses refusing
regal regard region regret regrets regretted reign reigned reigning reigns rein reined reining reins
relate related relates relating relax relaxed relaxes relaxing relay relayed relaying relays release
released releases releasing relent relented relenting relents relic relics relied relief relies rely
relying remain remained remaining remains remark remedy remember remembers remind reminded reminding
reminds remit remote remove removed removes removing rename renamed renames renaming rend render
rendered rendering renders renew renewed renewing renews rent rented renter renters renting rents
rep repair repaired repairing repairs repay repeat repeated repeating repeats repel repelled
repelling repels replied replies reply replying report reported reporting reports reps reread
rereading rereads rerun resale rescue rescued rescues rescuing resell reseller resellers reselling
resells resend resent resented resenting resents reserve reserved reserves reserving reset resets
resetting reside resin resins resist resisted resisting resists resort resorts rest rested resting
rests result resume resumed resumes resuming retail retailer retailers retain retell retelling
retells retest retested retesting retests retire retired retires retiring retort retreat retreated
retreats retro retry return returned returning returns reuse reused reuses reusing rev reveal
revealed revealing reveals revel reveled reveling revels revere revered reveres reverie revering
reverse reversed reverses reversing revert reverted reverting reverts review reviewed reviewing
reviews revive revived revives reviving revs revue revved revving rhino rhyme rhymed rhymes rhyming
rib ribbed ribbing ribbon ribbons ribs rice rich richer richest rid ridding riddle riddles ride
rider riders rides ridge ridges riding rids rife rift rifts rig rigged rigging right rigid rigs rile
riled riles riling rim rime rimmed rimming rims rind rinds ring ringer ringers ringing rings rink
rinks rinse rinsed rinses rinsing riot rioted rioter rioters rioting riots rip ripe ripen ripened
ripening ripens riper ripest ripped ripping ripple rippled ripples rippling rips rise risen riser
rises rising risk risked risking risks risky rite rites rival rivals river rivers rivet road roads
roam roamed roaming roams roar roared roaring roars roast roasted roaster roasters roasting roasts
rob robbed robbing robe robes robin robins robot robots robs rock rocked rocket rockets rocking
rocks rocky rod rode rodeo rodeos rods roe roes rogue role roles roll rolled roller rollers rolling
rolls romp romped romping romps roof roofed roofing roofs rook rooks room rooms roomy roost roosted
rooster roosters roosting roosts root rooted rooting roots rope roped ropes roping rose roses rosier
rosiest roster rosters rosy rot rotate rotated rotates rotating rote rotor rotors rots rotted rotten
rotting rotunda rotundas rough round rounded rounding rounds rouse roused rouses rousing rout route
routes rove roved rover rovers roves roving row rowdy rowed rower rowers rowing rows royal rub
rubbed rubber rubbers rubbing rubies rubs ruby rudder ruddy rude ruder rudest rue rued rues rug
rugby rugs ruin ruined ruing ruining ruins rule ruled ruler rulers rules ruling rum rumor rump rumps
run rune runes rung rungs runner runners running runny runs runt runts rural ruse ruses rush rushed
rushes rushing rust rusted rusting rusts rusty rut ruts rye
saber sabers sable sac sack sacks sacs sad sadder saddest saddle saddles sadly safe safer safes
safest safety sag saga sagas sage sages sagged sagging sags said sail sailed sailing sailor sailors
sails saint saints sake sakes salad salads sale sales salmon salon salons salsa salsas salt salted
salting salts salty salve same sampan sample samples sand sandal sandals sanded sanding sands sandy
sane saner sanest sang sank sap sapped sapping sappy saps sardine sari saris sash sashes sass sassed
sasses sassing sassy sat sate sated sates satin sating sauce sauces sauna saunas savanna save saved
saves saving savor savvy saw sawed sawing saws sax saxophone say saying says scab scabs scale scaled
scales scaling scalp scan scanned scanning scans scant scar scare scared scares scarf scaring
scarred scarring scars scary scene scenes scent scented scenting scents school schools scoff scold
scolded scolding scolds scone scones scoop scooped scooping scoops scoot scooted scooting scoots
scope score scored scores scoring scorn scour scout scouts scowl scowled scowling scowls scram scrap
scrape scraped scrapes scraping scrapped scrapping scraps scream screamed screaming screams scree
screen screens screw screwed screwing screws scrub scrubbed scrubbing scrubs sea seal sealed sealer
sealers sealing seals seam seamed seaming seams sear search searched searches searching seared
searing sears seas seashell seaside season seasons seat seated seating seats seaweed sec secede
second secret secrets sect sects sedan sedans sedate sedge see seed seeded seeder seeders seeding
seedless seeds seedy seeing seek seeker seekers seeking seeks seem seemed seeming seems seen seep
seeped seeping seeps seer seers sees seesaw seesaws seethe seethed seethes seething seize seized
seizes seizing seldom select selected selecting selects self sell seller sellers selling sells semi
senate senates send sender senders sending sends senior sense sensed senseless senses sensing sent
sentence sentences sepia sere serenade serenades serene serf serfs series serpent serum serve served
server servers serves serving sesame session sessions set sets settee settees setter setters setting
settle settled settler settlers settles settling setup seven sevens sever severe severed severing
severs sew sewed sewing sewn sews shack shade shaded shades shading shadow shadows shady shaft shake
shakes shaking shaky shale shall shame shamed shames shaming shape shaped shapes shaping shard share
shared shares sharing shark sharks sharp sharper sharpest shave shaved shaves shaving shawl shawls
she sheaf shear sheared shearing shears shed shedding sheds sheen sheep sheer sheerer sheerest sheet
sheets shelf shell shelled shelling shells shelter shift shifted shifting shifts shin shine shines
shining shins shiny ship shipped shipping ships shire shires shirt shirts shiver shoal shock shocked
shocking shocks shod shoe shoes shone shoo shooed shooing shook shoos shoot shooting shoots shop
shopped shopping shops shore shores shorn short shorter shortest shot shots should shout shouted
shouting shouts shove shoved shoves shoving show showed shower showing shown shows showy shred
shredding shreds shrew shrub shrubs shrug shrugged shrugging shrugs shun shunned shunning shuns shut
shuts shutting shy shyly sick sicker sickest side sided sides siding siege sieve sift sifted sifting
sifts sigh sighed sighing sighs sight sign signal signed signing signs silent silk silks silky sill
sillier silliest sills silly silt silver simmer simple sin since sincere sine sines sinew sing
singer singers singing sings sink sinking sinks sinned sinner sinners sinning sins sip sipped
sipping sips sir sire siren sirens sires sirs sis sister sisters sit sitcom sitcoms site sites sits
sitter sitters sitting six sixes sixteen sixth sixty size sized sizes sizing sizzle sizzled sizzles
sizzling skate skated skater skaters skates skating skein skew skewed skewing skews ski skid skidded
skidding skids skied skies skiing skill skills skim skimmed skimming skims skin skinned skinning
skinny skins skip skipped skipping skips skirt skirts skis skit skits skull skulls skunk sky slab
slabs slack slain slam slammed slamming slams slang slant slanted slanting slants slap slapped
slapping slaps slash slashed slashes slashing slat slate slated slates slating slats slaw slay
slaying slays sled sledded sledding sleds sleek sleeker sleekest sleep sleeper sleepers sleeping
sleeps sleepy sleet sleeted sleeting sleets sleeve sleeves slender slept slew slice sliced slices
slicing slick slid slide slides sliding slim slime slimmer slimmest slimy sling slinging slings
slink slip slipped slipper slippers slipping slips slit slits slitting slob slobs sloe sloes sloop
slop slope sloped slopes sloping slopped slopping slops slosh slot sloth sloths slots slotted
slotting slow slowed slower slowest slowing slows slug slugs slum slump slums slung slurp slurped
slurping slurps slush sly smack small smaller smallest smart smarter smartest smash smashed smashes
smashing smear smell smelled smelling smells smelt smile smiled smiles smiling smirk smirked
smirking smirks smith smock smog smoke smoked smokes smoking smoky smooth smug snack snacks snag
snagged snagging snags snail snails snake snakes snap snapped snapping snaps snare snared snares
snaring snarl snarled snarling snarls sneak sneaked sneaking sneaks sneer sneered sneering sneers
sneeze sneezed sneezes sneezing snide sniff sniffed sniffing sniffs snip snipe snipped snipping
snips snob snobs snoop snooped snooping snoops snooze snoozed snoozes snoozing snore snored snores
snoring snort snorted snorting snorts snout snow snowed snowing snows snowy snub snubbed snubbing
snubs snuck snug soak soaked soaking soaks soap soaped soaping soaps soapy soar soared soaring soars
sob sobbed sobbing sober sobs soccer sock socket sockets socks soda sodas sofa sofas soft soften
softer softest soggy soil soiled soiling soils solar sold sole soles solid solo solos solve solved
solves solving some son sonar sonata sonatas song songs sonic sonnet sonnets sons soon sooner
soonest soot soothe soothed soothes soothing sooty sop sopped sopping sops sore sorer sores sorest
sorry sort sorted sorter sorters sorting sorts soul souls sound sounded sounding sounds soup soups
sour source sources soured sourer sourest souring sours south sow sower sowers sowing sown sows soy
spa space spaces spade spades spam span spanned spanning spans spar spare spared sparer spares
sparing spark sparked sparking sparks sparred sparring spars spas spat spate speak speaking speaks
spear speared spearing spears speck sped speech speed speeding speeds speedy spell spelled spelling
spells spelt spend spending spends spent spice spices spicy spider spiders spied spies spike spikes
spiky spill spilled spilling spills spilt spin spine spines spinner spinning spins spire spires
spirit spit spite spits spitting splash splashed splashes splashing splat split splits splitting
spoil spoiled spoiling spoils spoke spoof spook spool spools spoon spoons spore sport sports spot
spots spotted spotting spout spouted spouting spouts spray sprayed spraying sprays spread spreading
spreads spree sprig spring springing springs spry spud spuds spun spur spurred spurring spurs spy
spying squad square squat squid squids stable stables stack stacked stacking stacks staff stag stage
stages stags staid stain stained staining stains stair stairs stake staked stakes staking stale
staler stalest stalk stalked stalking stalks stall stalled stalling stalls stamp stamped stamping
stamps stand standing stands stank star stare stared stares staring stark starred starring stars
start started starter starters starting starts stash stashed stashes stashing state stated states
stating statue statues status stay stayed staying stays stead steady steak steaks steal stealing
steals
steam steamed steamer steamers steaming steams steed steeds steel steeled steeling steels steep
steeped steeper steepest steeping steeple steeples steeps steer steered steering steers stellar stem
stemmed stemming stems step stepped stepping steps stereo sterile stern sterner sternest stew stewed
stewing stews stick sticking sticks stiff still stilt sting stinging stings stink stinking stinks
stint stir stirred stirring stirs stoat stoats stock stocked stocking stocks stoic stoke stole stomp
stomped stomping stomps stone stoned stones stoning stony stood stool stools stoop stooped stooping
stoops stop stopped stopper stoppers stopping stops store stored stores stories storing stork storks
storm storms story stout stove stoves strand strap straps straw straws stray strayed straying strays
stream streams street streets stress stressed stresses stressing strew strike strikes striking
string stringing strings strip stripe stripes stripped stripping strips stroll strolled strolling
strolls strong strum strummed strumming strums strut struts strutted strutting stub stubbed stubbing
stubs stuck stud student studied studies studs study studying stuff stuffed stuffing stuffs stump
stumped stumping stumps stun stung stunned stunning stuns stunt style styles suave sub subbed
subbing subs subtle success such suck sucked sucking sucks sudden suds sue sued suede sues suet
sugar sugars suing suit suite suited suiting suits sulk sulked sulking sulks sulky sum summed summer
summers summing sums sun sung sunk sunned sunning sunny sunrise suns sunset sup super supped supper
suppers supping suppose sups sure surer surest surf surfed surfing surfs surge surged surges surging
surly surprise sushi swam swamp swamps swan swans swap swapped swapping swaps swarm swarmed swarming
swarms swat swath swats swatted swatting sway swayed swaying sways swear swearing swears sweat
sweated sweater sweaters sweating sweats sweep sweeping sweeps sweet sweeten sweetened sweetens
sweeter sweetest sweets swell swelled swelling swells swept swerve swerved swerves swerving swift
swim swimming swims swine swing swinging swings swipe swiped swipes swiping swirl swirled swirling
swirls swish switch switched switches switching swoon swoop swooped swooping swoops sword swords
swore sworn swum swung symbol symbols syrup system
tab tabbed tabbing tabby table tables tablet taboo tabs tacit tack tacked tacking tacks tacky taco
tacos tact tad tads taffy tag tagged tagging tags tail tailor tailors tails taint take taken taker
takers takes taking tale talent talents tales talk talked talking talks tall taller tallest tallied
tallies tally tallying talon talons tam tame tamed tamer tames tamest taming tams tan tang tangle
tango tangy tank tanks tanned tanning tans tap tape taped taper tapers tapes taping tapir tapped
tapping taps tar tardy tare tares target tarn tarns tarot tarp tarps tarred tarring tarry tars tart
tartan tartans tartar tartars tarter tartest tarts task tasks tassel tassels taste tasted tastes
tasting tasty tat tater taters tats tatted tatter tattered tatters tatting tattle tattled tattles
tattling tattoo tattoos tatty taunt taut tawny tax taxed taxes taxi taxing taxis tea teach teacher
teaches teaching teacup teak teal teals team teams teapot teapots tear tearing tears teary teas
tease teased teaser teasers teases teasing tech teddies teddy tee teed teeing teem teemed teeming
teems teen teens teeny teepee teepees tees teeter teetered teetering teeters teeth teethe teethed
teethes teething tell teller tellers telling tells temper temple tempo tempt tempted tempting tempts
ten tend tended tender tenders tending tends tenet tenets tennis tenor tenors tens tense tensed
tenser tenses tensest tensing tent tenth tents tepee tepees tepid term terms tern terns terrace
terraces terrier terriers terror terrors terse terser tersest test tested tester testers testing
tests tether tethered tethering tethers text texted texting texts than thank thanked thanking thanks
that thaw thawed thawing thaws the thee theft their them theme themes then there these thesis theta
they thick thicker thickest thief thigh thin thing things think thinking thinks thinner thinnest
third thirst thirteen thirty this thorn thorns those thou though thread threads threat threats three
threes threw thrill thrilled thrilling thrills throat throb throne thrones throw throwing throws
thud thudded thudding thuds thumb thumbs thump thunder thus thy thyme tiara tiaras tic tick ticked
ticket tickets ticking tickle tickled tickles tickling ticks tics tidal tide tides tidied tidies
tidy tidying tie tied tier tiered tiering tiers ties tiger tigers tight tighter tightest tile tiled
tiles tiling till tilled tiller tillers tilling tills tilt tilted tilting tilts timber time timed
timer timers times timid timing tin tine tines tinge tinier tiniest tinned tinning tinny tins tinsel
tint tinted tinting tints tiny tip tipped tipper tippers tipping tips tipsy tiptoe tire tired tires
tiring tis tissue titan title titles titter toad toads toast toasted toaster toasters toasting
toasts today toddle toddler toe toes toffee toffees toga togas together toil toiled toiling toils
token
tokens told toll tolled tolling tolls tomato tomb tombs tome tomes tomorrow ton tonal tone toned
toner toners tones tongs tongue tonic tonight toning tons too tool tools toot tooted tooth tooting
toots top topaz topic topped topper toppers topping topple toppled topples toppling tops toque
toques torch torches tore torn torso toss tossed tosses tossing tot total totaled totaling totals
tote toted totem totems totes toting tots totter tottered tottering totters touch touched touches
touching tough tour toured touring tours tout touted touting touts tow towed towel towels tower
towers towing town towns tows toxic toy toyed toying toys trace traced traces tracing track tracked
tracking tracks tract trade traded trader traders trades trading trail trailed trailing trails train
trained training trains trait traits tram tramp trams trap trapped trapping traps trash travel tray
trays tread treading treads treasure treat treated treaties treating treats treaty treble trebled
trebles trebling tree trees treetop trek trekked trekking treks trend trends tress tresses trestle
trestles triad trial trials tribe tribes trick tricked tricking tricks tried tries trill trim
trimmed trimming trims trio trios trip tripped tripping trips trite trod troll trolls troop trooper
troopers troops trope tropes trot trots trotted trotter trotters trotting trout trove truce truck
trucks true truer truest truly trunk trunks truss trust trusted trusting trusts truth truths try
trying tsar tsetse tub tuba tubas tubby tube tuber tubers tubes tubs tuck tucked tucking tucks tuft
tufts
tug tugged tugging tugs tulip tulips tummy tuna tunas tune tuned tuner tuners tunes tunic tuning
tunnel tunnels turn turned turning turns turret turtle turtles tusk tusks tut tutor tutors tutu
tutus tux twas tweak tweaked tweaking tweaks twee tweed tweet tweeted tweeter tweeters tweeting
tweets twelve twenty twice twig twigs twin twine twinkle twins twirl twirled twirling twirls twist
twisted twisting twists twitter two twos tying tyke tykes type typed types typing
udder udders ugh uglier ugliest ugly ultra uncle uncles uncut under undid undo undue unfit unify
union unions unit unite united unites uniting units unity unless unlit unseen untie untied unties
until unto untying unused unzip upon upper ups upset upsets upsetting urban urge urged urges urging
urn urns usage use used useful useless user users uses usher using usual utter uttered uttering
utters
vague vain valet valid valley valleys valor value valued values valuing valve van vane vanes vanilla
vans vapor varied varies vary varying vase vases vast vat vats vault veal veer veered veering veers
vegan veil veils vein veins velvet veneer veneers venom vent vented venting vents venue verb verbs
verge verse verses verve very vessel vessels vest vests vet veto vets vex vexed vexes vexing via
vial vials vibe vibes vice vices video videos vie vied vies view viewed viewing views vigil vile
villa village villas vine vines vinyl viola violas violet violets violin violins viper viral virus
visa visas visit visited visiting visits visor vista vital vivid vocal voice voices void voids vole
voles volt volts volume voodoo vote voted voter voters votes voting vow vowed vowel vowels vowing
vows
wacky wad wadded wadding waddle waddled waddles waddling wade waded wader waders wades wading wads
wafer wafers waffle waft wafted wafting wafts wag wage waged wages wagged wagging waging wagon
wagons wags wail wailed wailing wails waist waists wait waited waiter waiters waiting waits wake
waked wakes waking walk walked walking walks wall wallet wallets walls walnut walrus waltz wan wand
wander wandered wandering wanders wands wane waned wanes waning want wanted wanting wants war ward
warder warders wards ware wares warm warmed warmer warmest warming warms warmth warn warned warning
warns warp warped warping warps wars wart warts wary was wash washed washer washers washes washing
wasp wasps waste wasted wastes wasting watch watched watches watching water watered watering waters
watt watts wave waved waver wavered wavering wavers waves waving wavy wax waxed waxes waxing waxy
way ways weak weaker weakest wealth wean weaned weaning weans wear wearing wears weary weasel
weasels weather weave weaver weavers weaves weaving web webs wed wedded wedding wedge weds wee weed
weeded weeder weeders weeding weeds weedy week weekend weeks weep weeping weeps weepy weigh weighed
weighing weighs weight weir weird weirs weld welded welding welds well wells welt welts wend went
wept were west western wet wets wetter wettest wetting whack whale whales wham wharf what wheat
wheel wheeler wheelers wheels wheeze when where whey which whiff while whim whims whine whined
whines whining whip whipped whipping whips whir whirl whirled whirling whirls whirred whirring whirs
whisk whisked whisker whiskers whisking whisks whistle whit white whiter whitest whits whiz who whoa
whole whom whoop whose why wick wicked wicks wide widen wider widest widow widows width wield
wielded wielding wields wife wig wiggle wigs wild wilder wildest will willed willing willow wills
wilt wilted wilting wilts wily win wince winced winces wincing wind winding window windows winds
windy wine wines wing wings wink winked winking winks winner winners winning wins winter winters
wipe wiped wiper wipers wipes wiping wire wired wires wiring wiry wisdom wise wiser wisest wish
wished wishes wishing wisp wisps wispy wit witch witches with within wits witty wives wizard wizards
wobble wobbled wobbles wobbling woe woes wok woke woken woks wolves woman womb women won wonder
wondered wondering wonders wonk wonks woo wood wooden woods woody wooed woof woofed woofing woofs
wooing wool woolly wools woos woozy word words wordy wore work worked working works world worlds
worm worms worn worried worries worry worrying worse worst worth would wound wounded wounding wounds
wove woven wow wowed wowing wows wrap wrapped wrapping wraps wrath wreck wrecked wrecking wrecks
wren wrens wrest wring wringing wrings wrist wrists write writer writers writes writing wrong wrote
wrung wry
yacht yak yaks yam yams yank yanked yanking yanks yap yapped yapping yaps yard yards yarn yarns yawn
yawned yawning yawns yay yea yeah year yearn yearned yearning yearns years yeast yell yelled yelling
yellow yellows yells yelp yelped yelping yelps yen yens yep yes yet yeti yetis yew yews yield
yielded yielding yields yin yip yipped yipping yips yodel yodeled yodeling yodels yoga yoke yoked
yokes yoking yolk yolks yon yonder yore you young younger youngest your yours youth yow yucca yuck
yucky yule yum yummy yup
zany zap zapped zapping zaps zeal zebra zebras zero zeros zest zesty zigzag zinc zing zinged zinging
zings zip zipped zipper zipping zips zone zoned zones zoning zoo zoom zoomed zooming zooms zoos
