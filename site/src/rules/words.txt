ACE ACT ADD ADO ADS AGE AGO AHA AID AIL AIM AIR ALE ALL AMP AND ANT ANY APE APP APT ARC ARE ARK
ARM ART ASH ASK ASP ATE AWE AXE AYE
BAD BAG BAN BAR BAT BAY BED BEE BEG BET BIB BID BIG BIN BIT BOA BOB BOG BOO BOW BOX BOY BRA BUD
BUG BUN BUS BUT BUY BYE
CAB CAN CAP CAR CAT COB COD COG CON COO COP COT COW COY CRY CUB CUD CUE CUP CUT
DAB DAD DAM DAY DEN DEW DID DIE DIG DIM DIN DIP DOE DOG DON DOT DRY DUB DUD DUE DUG DUO DYE
EAR EAT EBB EEL EGG EGO ELF ELK ELM EMU END EON ERA ERR EVE EWE EYE
FAB FAD FAN FAR FAT FAX FED FEE FEN FEW FEZ FIB FIG FIN FIR FIT FIX FLU FLY FOE FOG FOR FOX FRY
FUN FUR
GAG GAP GAS GEL GEM GET GIG GIN GNU GOD GOO GOT GUM GUN GUT GUY GYM
HAD HAG HAM HAS HAT HAY HEM HEN HER HEW HEX HEY HID HIM HIP HIS HIT HOE HOG HOP HOT HOW HUB HUE
HUG HUH HUM HUT
ICE ICY ILL IMP INK INN ION IRE IRK ITS IVY
JAB JAM JAR JAW JAY JET JIG JOB JOG JOT JOY JUG JUT
KEG KEY KID KIN KIT
LAB LAD LAG LAP LAW LAX LAY LED LEG LET LID LIE LIP LIT LOB LOG LOT LOW LUG
MAD MAN MAP MAR MAT MAY MEN MET MID MIX MOB MOM MOO MOP MOW MUD MUG MUM
NAB NAG NAP NAY NET NEW NIB NIL NIP NOD NOR NOT NOW NUN NUT
OAF OAK OAR OAT ODD ODE OFF OHM OIL OLD ONE OPT ORB ORE OUR OUT OWE OWL OWN
PAD PAL PAN PAR PAT PAW PAY PEA PEG PEN PEP PER PET PEW PIE PIG PIN PIP PIT PLY POD POP POT PRO
PRY PUB PUG PUN PUP PUT
RAG RAM RAN RAP RAT RAW RAY RED REF REV RIB RID RIG RIM RIP ROB ROD ROE ROT ROW RUB RUE RUG RUM
RUN RUT RYE
SAD SAG SAP SAT SAW SAY SEA SEE SET SEW SHE SHY SIN SIP SIR SIT SIX SKI SKY SLY SOB SON SOP SOW
SOY SPA SPY STY SUB SUE SUM SUN
TAB TAD TAG TAN TAP TAR TAX TEA TEE TEN THE TIE TIN TIP TOE TON TOO TOP TOT TOW TOY TRY TUB TUG
TWO
URN USE
VAN VAT VET VEX VIA VIE VOW
WAD WAG WAR WAS WAX WAY WEB WED WEE WET WHO WHY WIG WIN WIT WOE WOK WON WOO WOW WRY
YAK YAM YAP YEN YES YET YEW YOU
ZAP ZIP ZOO

ABLE ACES ACHE ACID ACNE ACRE ACTS ADDS AFAR AGED AGES AHOY AIDE AIDS AILS AIMS AIRS AIRY AJAR
AKIN ALAS ALES ALLY ALMS ALOE ALSO ALTO AMEN AMID AMPS ANEW ANTE ANTS APES APEX APPS AQUA ARCH
ARCS AREA ARIA ARID ARMS ARMY ARTS ARTY ASKS ATOM ATOP AUNT AURA AUTO AVID AWAY AWED AWRY AXED
AXES AXIS AXLE
BABE BABY BACK BADE BAGS BAIL BAIT BAKE BALD BALE BALL BALM BAND BANE BANG BANK BANS BARB BARD
BARE BARK BARN BARS BASE BASH BASK BASS BATH BATS BAYS BEAD BEAK BEAM BEAN BEAR BEAT BEDS BEEF
BEEN BEEP BEER BEES BEET BEGS BELL BELT BEND BENT BEST BETA BETS BIAS BIBS BIDE BIDS BIKE BILE
BILL BIND BINS BIRD BITE BITS BLED BLEW BLIP BLOB BLOG BLOT BLOW BLUE BLUR BOAR BOAS BOAT BODE
BODY BOGS BOIL BOLD BOLT BOMB BOND BONE BONY BOOK BOOM BOON BOOS BOOT BORE BORN BOSS BOTH BOUT
BOWL BOWS BOYS BRAG BRAN BRAT BRAY BRED BREW BRIE BRIM BROW BUCK BUDS BUFF BUGS BULB BULK BULL
BUMP BUNK BUNS BUOY BURN BURP BURY BUSH BUST BUSY BUYS BUZZ BYTE
CABS CAFE CAGE CAKE CALF CALL CALM CAME CAMP CANE CANS CAPE CAPS CARD CARE CARP CARS CART CASE
CASH CASK CAST CATS CAVE CEDE CELL CENT CHAP CHAR CHAT CHEF CHEW CHIC CHIN CHIP CHOP CHUG CHUM
CITE CITY CLAD CLAM CLAN CLAP CLAW CLAY CLEF CLIP CLOD CLOG CLOT CLUB CLUE COAL COAT COAX CODA
CODE COGS COIL COIN COLA COLD COLT COMA COMB COME CONE CONS COOK COOL COOP COPE COPS COPY CORD
CORE CORK CORN COST COSY COTS COUP COVE COWL COWS COZY CRAB CRAG CRAM CREW CRIB CROP CROW CRUX
CUBE CUBS CUED CUES CUFF CULT CUPS CURB CURD CURE CURL CURT CUSP CUTE CUTS
DABS DADS DAFT DAIS DALE DAME DAMP DAMS DANK DARE DARK DARN DART DASH DATA DATE DAWN DAYS DAZE
DEAD DEAF DEAL DEAN DEAR DEBT DECK DEED DEEM DEEP DEER DEFT DEFY DELI DEMO DENS DENT DENY DESK
DEWY DIAL DICE DIED DIES DIET DIGS DILL DIME DIMS DINE DING DIPS DIRE DIRT DISC DISH DISK DIVA
DIVE DOCK DODO DOER DOES DOGS DOLE DOLL DOME DONE DOOM DOOR DOSE DOTE DOTS DOUR DOVE DOWN DOZE
DRAB DRAG DRAW DREW DRIP DROP DRUG DRUM DUAL DUCK DUCT DUDE DUDS DUEL DUES DUET DUKE DULL DULY
DUMP DUNE DUNK DUOS DUPE DUSK DUST DUTY DYED DYES
EACH EARL EARN EARS EASE EAST EASY EATS EBBS ECHO EDDY EDGE EDGY EDIT EELS EGGS EGOS ELMS ELSE
EMIT EMUS ENDS ENVY EPIC ERAS ERRS ETCH EURO EVEN EVER EVIL EWES EXAM EXIT EYED EYES
FACE FACT FADE FADS FAIL FAIR FAKE FALL FAME FANG FANS FARE FARM FAST FATE FATS FAWN FEAR FEAT
FEED FEEL FEES FEET FELL FELT FEND FERN FETA FEUD FIBS FIGS FILE FILL FILM FIND FINE FINS FIRE
FIRM FIRS FISH FIST FITS FIVE FIZZ FLAG FLAN FLAP FLAT FLAW FLAX FLEA FLED FLEE FLEW FLEX FLIP
FLIT FLOP FLOW FLUE FLUX FOAL FOAM FOES FOIL FOLD FOLK FOND FONT FOOD FOOL FOOT FORD FORE FORK
FORM FORT FOUL FOUR FOWL FRAY FREE FRET FROG FROM FUEL FULL FUME FUND FUNK FURS FURY FUSE FUSS
FUZZ
GAGS GAIN GAIT GALA GALE GALL GAME GANG GAPE GAPS GARB GASH GASP GATE GAVE GAZE GEAR GEEK GELS
GEMS GENE GENT GERM GETS GIFT GIGS GILD GILL GILT GIRL GIST GIVE GLAD GLEE GLEN GLIB GLOW GLUE
GLUM GNAT GNAW GOAD GOAL GOAT GODS GOES GOLD GOLF GONE GONG GOOD GOOF GORE GORY GOWN GRAB GRAM
GRAY GREW GREY GRID GRIM GRIN GRIP GRIT GROW GRUB GULF GULL GULP GUMS GUNS GURU GUSH GUST GUTS
GUYS GYMS
HACK HAIL HAIR HALE HALF HALL HALO HALT HAMS HAND HANG HARD HARE HARM HARP HASH HATE HATS HAUL
HAVE HAWK HAZE HAZY HEAD HEAL HEAP HEAR HEAT HEED HEEL HEIR HELD HELM HELP HEMP HEMS HENS HERB
HERD HERE HERO HERS HIDE HIGH HIKE HILL HILT HIND HINT HIPS HIRE HISS HITS HIVE HOAX HOES HOGS
HOLD HOLE HOLY HOME HONE HONK HOOD HOOF HOOK HOOP HOOT HOPE HOPS HORN HOSE HOST HOUR HOWL HUBS
HUES HUFF HUGE HUGS HULK HULL HUMP HUMS HUNG HUNK HUNT HURL HURT HUSH HUSK HUTS HYMN HYPE
ICED ICES ICON IDEA IDLE IDLY IDOL IMPS INCH INFO INKS INKY INNS INTO IONS IOTA IRIS IRKS IRON
ISLE ITCH ITEM
JABS JACK JADE JAIL JAMS JARS JAWS JAZZ JEER JERK JEST JETS JIGS JINX JIVE JOBS JOGS JOIN JOKE
JOLT JOTS JOYS JUDO JUGS JUMP JUNK JURY JUST
KALE KEEL KEEN KEEP KEGS KELP KEPT KEYS KICK KIDS KILN KILO KILT KIND KING KISS KITE KITS KIWI
KNEE KNEW KNIT KNOB KNOT KNOW
LABS LACE LACK LACY LADS LADY LAGS LAID LAIN LAIR LAKE LAMB LAME LAMP LAND LANE LAPS LARD LARK
LASH LASS LAST LATE LAVA LAWN LAWS LAYS LAZE LAZY LEAD LEAF LEAK LEAN LEAP LEEK LEER LEFT LEGS
LEND LENS LENT LESS LEST LETS LEVY LIAR LICE LICK LIDS LIED LIES LIFE LIFT LIKE LILT LILY LIMB
LIME LIMO LIMP LINE LINK LINT LION LIPS LISP LIST LIVE LOAD LOAF LOAM LOAN LOBE LOBS LOCK LOFT
LOGO LOGS LOIN LONE LONG LOOK LOOM LOOP LOOT LORD LORE LOSE LOSS LOST LOTS LOUD LOUT LOVE LOWS
LUCK LULL LUMP LUNG LURE LURK LUSH LUTE LYNX LYRE
MACE MADE MAID MAIL MAIN MAKE MALE MALL MALT MANE MANY MAPS MARE MARK MARS MART MASH MASK MASS
MAST MATE MATH MATS MAUL MAZE MEAD MEAL MEAN MEAT MEEK MEET MELD MELT MEME MEMO MEND MENU MEOW
MERE MESA MESH MESS MICE MILD MILE MILK MILL MIME MIND MINE MINI MINK MINT MIRE MISS MIST MITE
MITT MOAN MOAT MOBS MOCK MODE MOLD MOLE MONK MOOD MOON MOOR MOOS MOOT MOPE MOPS MORE MOSS MOST
MOTH MOVE MOWN MOWS MUCH MUCK MUGS MULE MULL MUSE MUSH MUSK MUST MUTE MUTT MYTH
NAGS NAIL NAME NAPE NAPS NAVE NAVY NEAR NEAT NECK NEED NEON NERD NEST NETS NEWS NEWT NEXT NICE
NICK NINE NIPS NODE NODS NONE NOOK NOON NOPE NORM NOSE NOSY NOTE NOUN NOVA NULL NUMB NUNS NUTS
OAKS OARS OATH OATS OBEY OBOE ODDS ODES ODOR OGRE OILS OILY OINK OKAY OKRA OMEN OMIT ONCE ONES
ONLY ONTO ONUS ONYX OOPS OOZE OPAL OPEN OPTS OPUS ORAL ORBS ORCA ORES OUCH OURS OUST OUTS OVAL
OVEN OVER OWED OWES OWLS OWNS
PACE PACK PACT PADS PAGE PAID PAIL PAIN PAIR PALE PALM PALS PANE PANG PANS PANT PAPA PARE PARK
PART PASS PAST PATH PATS PAVE PAWN PAWS PAYS PEAK PEAL PEAR PEAS PEAT PECK PEEK PEEL PEEP PEER
PEGS PELT PENS PERK PERM PESO PEST PETS PEWS PICK PIER PIES PIGS PIKE PILE PILL PINE PING PINK
PINS PINT PIPE PIPS PITA PITH PITS PITY PLAN PLAY PLEA PLOD PLOP PLOT PLOW PLOY PLUG PLUM PLUS
PODS POEM POET POKE POLE POLL POLO POMP POND PONY POOL POOR POPE POPS PORE PORK PORT POSE POSH
POST POTS POUR POUT PRAM PRAY PREP PREY PRIM PROD PROM PROP PROS PROW PUBS PUCK PUFF PULL PULP
PUMA PUMP PUNK PUNS PUNT PUNY PUPS PURE PURR PUSH PUTS PUTT
QUAY QUIP QUIT QUIZ
RACE RACK RAFT RAGE RAGS RAID RAIL RAIN RAKE RAMP RAMS RANG RANK RANT RAPS RAPT RARE RASH RASP
RATE RATS RAVE RAYS RAZE READ REAL REAM REAP REAR REDO REDS REED REEF REEK REEL REIN RELY RENT
REST RIBS RICE RICH RIDE RIDS RIFE RIFF RIFT RIGS RILE RIMS RIND RING RINK RIOT RIPE RIPS RISE
RISK RITE ROAD ROAM ROAR ROBE ROBS ROCK RODE RODS ROLE ROLL ROMP ROOF ROOK ROOM ROOT ROPE ROSE
ROSY ROTE ROTS ROUT ROVE ROWS RUBS RUBY RUDE RUGS RUIN RULE RUMP RUNE RUNG RUNS RUNT RUSE RUSH
RUST RUTS
SACK SAFE SAGA SAGE SAGS SAID SAIL SAKE SALE SALT SAME SAND SANE SANG SANK SAPS SARI SASH SAVE
SAWS SAYS SCAB SCAM SCAN SCAR SEAL SEAM SEAR SEAS SEAT SECT SEED SEEK SEEM SEEN SEEP SEER SEES
SELF SELL SEND SENT SETS SEWN SEWS SHAM SHED SHIN SHIP SHOE SHOO SHOP SHOT SHOW SHUN SHUT SICK
SIDE SIFT SIGH SIGN SILK SILL SILO SILT SING SINK SINS SIPS SIRE SITE SITS SIZE SKEW SKID SKIM
SKIN SKIP SKIS SKIT SLAB SLAM SLAP SLAT SLAY SLED SLEW SLID SLIM SLIP SLIT SLOB SLOG SLOP SLOT
SLOW SLUG SLUM SLUR SMOG SMUG SNAG SNAP SNIP SNOB SNOW SNUB SNUG SOAK SOAP SOAR SOBS SOCK SODA
SOFA SOFT SOIL SOLD SOLE SOLO SOME SONG SONS SOON SOOT SORE SORT SOUL SOUP SOUR SOWN SOWS SPAM
SPAN SPAR SPAS SPAT SPED SPIN SPIT SPOT SPRY SPUD SPUN SPUR STAB STAG STAR STAY STEM STEP STEW
STIR STOP STOW STUB STUD STUN SUBS SUCH SUDS SUED SUES SUET SUIT SULK SUMO SUMS SUNG SUNK SUNS
SURE SURF SWAB SWAM SWAN SWAP SWAT SWAY SWIG SWIM SWUM
TABS TACK TACO TACT TAGS TAIL TAKE TALC TALE TALK TALL TAME TANG TANK TANS TAPE TAPS TARP TART
TASK TAUT TAXI TEAK TEAL TEAM TEAR TEAS TECH TEEM TEEN TEES TELL TEMP TEND TENS TENT TERM TERN
TEST TEXT THAN THAT THAW THEE THEM THEN THEY THIN THIS THUD THUG THUS TICK TIDE TIDY TIED TIER
TIES TIFF TILE TILL TILT TIME TINS TINT TINY TIPS TIRE TOAD TOES TOFU TOGA TOIL TOLD TOLL TOMB
TOME TONE TONS TOOK TOOL TOOT TOPS TORE TORN TOSS TOTE TOTS TOUR TOUT TOWN TOWS TOYS TRAM TRAP
TRAY TREE TREK TRIM TRIO TRIP TROD TROT TRUE TSAR TUBA TUBE TUBS TUCK TUFT TUGS TUNA TUNE TURF
TURN TUSK TUTU TWIG TWIN TWOS TYPE TYPO
UGLY UNDO UNIT UNTO UPON URGE URNS USED USER USES
VAIN VALE VANE VANS VARY VASE VAST VATS VEAL VEER VEIL VEIN VENT VERB VERY VEST VETO VETS VIAL
VIBE VICE VIED VIES VIEW VILE VINE VISA VOID VOLE VOLT VOTE VOWS
WADE WAFT WAGE WAGS WAIF WAIL WAIT WAKE WALK WALL WAND WANE WANT WARD WARE WARM WARN WARP WARS
WART WARY WASH WASP WATT WAVE WAVY WAXY WAYS WEAK WEAN WEAR WEBS WEDS WEED WEEK WEEP WELD WELL
WELT WENT WEPT WERE WEST WETS WHAT WHEN WHET WHEY WHIM WHIP WHOM WICK WIDE WIFE WIGS WILD WILL
WILT WILY WIMP WIND WINE WING WINK WINS WIPE WIRE WIRY WISE WISH WISP WITH WITS WOES WOKE WOLF
WOMB WOOD WOOF WOOL WORD WORE WORK WORM WORN WOVE WRAP WREN WRIT
YAKS YAMS YANK YARD YARN YAWN YEAH YEAR YELL YELP YETI YOGA YOKE YOLK YORE YOUR YULE
ZANY ZAPS ZEAL ZERO ZEST ZINC ZING ZIPS ZONE ZOOM ZOOS

ABATE ABBEY ABBOT ABIDE ABODE ABOUT ABOVE ABYSS ACHED ACHES ACIDS ACORN ACRES ACRID ACTED ACTOR
ACUTE ADAGE ADAPT ADDED ADDER ADEPT ADMIT ADOBE ADOPT ADORE ADORN ADULT AFOOT AFTER AGAIN AGENT
AGILE AGING AGLOW AGONY AGREE AHEAD AIDED AIDES AIMED AIRED AISLE ALARM ALBUM ALDER ALERT ALGAE
ALIAS ALIBI ALIEN ALIGN ALIKE ALIVE ALLEY ALLOT ALLOW ALLOY ALOFT ALONE ALONG ALOOF ALOUD ALPHA
ALTAR ALTER ALTOS AMASS AMAZE AMBER AMBLE AMEND AMISS AMONG AMPLE AMUSE ANGEL ANGER ANGLE ANGRY
ANGST ANKLE ANNEX ANNOY ANTIC ANVIL AORTA APART APPLE APPLY APRON APTLY AREAS ARENA ARGUE ARIAS
ARISE ARMED ARMOR AROMA AROSE ARRAY ARROW ARSON ASHEN ASHES ASIDE ASKED ASPEN ASSET ASTER ATLAS
ATOLL ATOMS ATONE ATTIC AUDIO AUDIT AUNTS AVAIL AVERT AVOID AWAIT AWAKE AWARD AWARE AWFUL AWOKE
AXLES
BACON BADGE BADLY BAGEL BAKED BAKER BAKES BALES BALLS BALMY BANAL BANDS BANJO BANKS BARED BARGE
BARKS BARNS BARON BASED BASES BASIC BASIL BASIN BASIS BASTE BATCH BATHE BATHS BATON BEACH BEADS
BEADY BEAMS BEANS BEARD BEARS BEAST BEATS BEECH BEERS BEETS BEGAN BEGIN BEGUN BEING BELLE BELLS
BELLY BELOW BELTS BENCH BENDS BERET BERRY BERTH BESET BIKES BILLS BINGE BINGO BIRCH BIRDS BIRTH
BISON BITES BLACK BLADE BLAME BLAND BLANK BLARE BLAST BLAZE BLEAK BLEAT BLEED BLEND BLESS BLIMP
BLIND BLINK BLISS BLOAT BLOCK BLOND BLOOD BLOOM BLOWN BLOWS BLUES BLUFF BLUNT BLURT BLUSH BOARD
BOARS BOAST BOATS BOGUS BOILS BOLTS BONDS BONES BONUS BOOKS BOOST BOOTH BOOTS BORED BORES BORNE
BOUGH BOUND BOWED BOWLS BOXED BOXER BOXES BRACE BRAID BRAIN BRAKE BRAND BRASH BRASS BRAVE BRAVO
BRAWL BRAWN BREAD BREAK BREED BRIAR BRIBE BRICK BRIDE BRIEF BRINE BRING BRINK BRISK BROAD BROIL
BROKE BROOD BROOK BROOM BROTH BROWN BROWS BRUNT BRUSH BRUTE BUDDY BUDGE BUGGY BUGLE BUILD BUILT
BULBS BULGE BULKY BULLS BULLY BUMPS BUNCH BUNNY BURLY BURNS BURNT BURST BUSES BUYER
CABIN CABLE CACAO CACHE CADET CAFES CAGED CAGES CAKES CALLS CAMEL CAMEO CAMPS CANAL CANDY CANES
CANOE CANON CAPER CAPES CARAT CARDS CARED CARES CARGO CAROL CARRY CARTS CARVE CASES CASTE CASTS
CATCH CATER CAUSE CAVES CEASE CEDAR CELLO CELLS CENTS CHAFE CHAIN CHAIR CHALK CHAMP CHANT CHAOS
CHARM CHART CHASE CHASM CHATS CHEAP CHEAT CHECK CHEEK CHEER CHEFS CHESS CHEST CHICK CHIDE CHIEF
CHILD CHILI CHILL CHIME CHIMP CHINA CHINS CHIPS CHIRP CHOIR CHOKE CHORD CHORE CHOSE CHUNK CHURN
CHUTE CIDER CIGAR CINCH CITED CITES CIVIC CIVIL CLAIM CLAMP CLAMS CLANG CLANK CLANS CLAPS CLASH
CLASP CLASS CLAWS CLEAN CLEAR CLEAT CLEFT CLERK CLICK CLIFF CLIMB CLING CLINK CLIPS CLOAK CLOCK
CLONE CLOSE CLOTH CLOUD CLOUT CLOVE CLOWN CLUBS CLUCK CLUES CLUMP CLUNG COACH COALS COAST COATS
COBRA COCOA CODED CODES COILS COINS COLON COLOR COLTS COMBS COMES COMET COMIC COMMA CONES COOKS
CORAL CORDS CORES CORNY COSTS COUCH COUGH COULD COUNT COURT COVEN COVER COVET COWER CRABS CRACK
CRAFT CRAMP CRANE CRANK CRASH CRASS CRATE CRAVE CRAWL CRAZE CRAZY CREAK CREAM CREDO CREED CREEK
CREEP CREPE CREPT CRESS CREST CREWS CRIED CRIES CRIME CRISP CROAK CRONE CRONY CROOK CROON CROPS
CROSS CROWD CROWN CROWS CRUDE CRUEL CRUMB CRUSH CRUST CRYPT CUBES CUBIC CURED CURES CURLS CURLY
CURRY CURSE CURVE CYCLE CYNIC
DAILY DAIRY DAISY DANCE DANDY DARED DARES DARTS DATED DATES DAUNT DEALS DEALT DEATH DEBIT DEBTS
DEBUT DECAF DECAL DECAY DECKS DECOR DECOY DEEDS DEFER DEITY DELAY DELTA DELVE DEMON DENIM DENSE
DENTS DEPOT DEPTH DERBY DESKS DETER DEVIL DIALS DIARY DICED DIETS DIGIT DIMES DIMLY DINED DINER
DINES DINGO DINGY DIRGE DIRTY DISCO DITCH DITTO DITTY DIVED DIVER DIVES DIZZY DOCKS DODGE DOING
DOLLS DOMES DONOR DOORS DOSES DOTED DOUBT DOUGH DOUSE DOVES DOWDY DOZED DOZEN DRAFT DRAIN DRAKE
DRAMA DRANK DRAPE DRAWL DRAWN DRAWS DREAD DREAM DREGS DRESS DRIED DRIER DRIES DRIFT DRILL DRINK
DRIPS DRIVE DROLL DRONE DROOL DROOP DROPS DROSS DROVE DROWN DRUMS DRYER DUCKS DUELS DUETS DUMMY
DUNCE DUNES DUSTY DUVET DWARF DWELL DWELT DYING
EAGER EAGLE EARLS EARLY EARNS EARTH EASED EASEL EASES EATEN EATER EAVES EBBED EBONY EDGED EDGES
EDICT EDITS EERIE EGRET EIGHT EJECT ELATE ELBOW ELDER ELECT ELEGY ELFIN ELITE ELOPE ELUDE ELVES
EMAIL EMBED EMBER EMCEE EMITS EMOTE EMPTY ENACT ENDED ENDOW ENEMY ENJOY ENSUE ENTER ENTRY ENVOY
EPICS EPOCH EQUAL EQUIP ERASE ERECT ERODE ERRED ERROR ERUPT ESSAY ETHER ETHIC ETHOS EVADE EVENS
EVENT EVERY EVICT EVILS EVOKE EXACT EXALT EXAMS EXCEL EXERT EXILE EXIST EXITS EXPEL EXTRA EXUDE
FABLE FACED FACES FACET FACTS FADED FADES FAILS FAINT FAIRS FAIRY FAITH FALLS FALSE FAMED FANCY
FANGS FARCE FARED FARES FARMS FATAL FATED FATES FAULT FAUNA FAVOR FEARS FEAST FEATS FEEDS FEELS
FEIGN FEINT FELON FENCE FERAL FERNS FERRY FETCH FEVER FEWER FIBER FIELD FIEND FIERY FIFTH FIFTY
FIGHT FILED FILES FILLS FILMS FILTH FINAL FINCH FINDS FINED FINER FINES FIRED FIRES FIRMS FIRST
FISHY FISTS FIXED FIXES FIZZY FJORD FLAGS FLAIL FLAIR FLAKE FLAKY FLAME FLANK FLAPS FLARE FLASH
FLASK FLATS FLAWS FLEAS FLECK FLEES FLEET FLESH FLICK FLIER FLIES FLING FLINT FLIRT FLOAT FLOCK
FLOOD FLOOR FLORA FLOSS FLOUR FLOUT FLOWN FLOWS FLUFF FLUID FLUKE FLUNG FLUSH FLUTE FOALS FOAMY
FOCAL FOCUS FOGGY FOLDS FOLKS FOLLY FONTS FOODS FOOLS FORAY FORCE FORGE FORGO FORKS FORMS FORTE
FORTH FORTS FORTY FORUM FOUND FOXES FOYER FRAIL FRAME FRANK FRAUD FREAK FREED FREES FRESH FRIAR
FRIED FRIES FRILL FRISK FROCK FROGS FROND FRONT FROST FROTH FROWN FROZE FRUIT FUDGE FUELS FULLY
FUMES FUNDS FUNGI FUNNY FURRY FUSED FUSES FUSSY FUZZY
GABLE GAINS GALES GAMER GAMES GASES GATES GAUDY GAUGE GAUNT GAUZE GAVEL GAZED GEARS GECKO GEESE
GENES GENIE GENRE GERMS GHOST GHOUL GIANT GIDDY GIFTS GIRLS GIRTH GIVEN GIVER GIVES GLADE GLAND
GLARE GLASS GLAZE GLEAM GLEAN GLIDE GLINT GLOAT GLOBE GLOOM GLORY GLOSS GLOVE GLOWS GLUED GNASH
GNATS GNOME GOALS GOATS GOING GOOSE GORGE GOURD GOWNS GRACE GRADE GRAFT GRAIL GRAIN GRAMS GRAND
GRANT GRAPE GRAPH GRASP GRASS GRATE GRAVE GRAVY GRAZE GREAT GREED GREEN GREET GRIDS GRIEF GRILL
GRIME GRIMY GRIND GRINS GRIPE GRIPS GROAN GROOM GROPE GROSS GROUP GROUT GROVE GROWL GROWN GROWS
GRUEL GRUFF GRUNT GUARD GUAVA GUESS GUEST GUIDE GUILD GUILE GUILT GUISE GULLS GULLY GUSTO GUSTS
HABIT HAIRS HAIRY HALLS HALTS HALVE HANDS HANDY HANGS HAPPY HARDY HARES HARMS HARPS HARSH HASTE
HASTY HATCH HATED HATES HAUNT HAVEN HAVOC HAWKS HAZEL HEADS HEADY HEALS HEAPS HEARD HEARS HEART
HEATH HEATS HEAVE HEAVY HEDGE HEELS HEFTY HEIRS HEIST HELLO HELPS HENCE HERBS HERDS HERON HIDES
HIKED HIKER HIKES HILLS HILLY HINGE HINTS HIPPO HIRED HIRES HITCH HIVES HOARD HOBBY HOIST HOLDS
HOLES HOLLY HOMES HONED HONEY HONOR HOODS HOOKS HOOPS HOPED HOPES HORDE HORNS HORSE HOSES HOSTS
HOTEL HOUND HOURS HOUSE HOVEL HOVER HOWLS HUMAN HUMID HUMOR HUNCH HUNTS HURRY HURTS HUSKY HUTCH
HYENA
ICILY ICING ICONS IDEAL IDEAS IDIOM IDLED IDLER IDOLS IGLOO IMAGE IMPLY INANE INCUR INDEX INEPT
INERT INFER INGOT INKED INLAY INLET INNER INPUT INSET INTRO IRATE IRKED IRONS IRONY ISLES ISLET
ISSUE ITCHY ITEMS IVORY
JADED JAUNT JEANS JEERS JELLY JETTY JEWEL JIFFY JOINS JOINT JOKED JOKER JOKES JOLLY JOUST JUDGE
JUICE JUICY JUMBO JUMPS JUMPY JUROR
KARMA KAYAK KEBAB KEEPS KHAKI KICKS KINDS KINGS KIOSK KITES KITTY KNACK KNAVE KNEAD KNEEL KNEES
KNELT KNIFE KNITS KNOBS KNOCK KNOLL KNOTS KNOWN KNOWS KOALA
LABEL LABOR LACED LACES LACKS LADEN LADLE LAGER LAIRS LAKES LAMBS LAMPS LANCE LANDS LANES LANKY
LAPEL LAPSE LARGE LARKS LARVA LASER LASSO LASTS LATCH LATER LATHE LATTE LAUGH LAWNS LAYER LEADS
LEAFY LEAKS LEAKY LEANS LEAPS LEAPT LEARN LEASE LEASH LEAST LEAVE LEDGE LEECH LEEKS LEGAL LEMON
LEMUR LENDS LEVEL LEVER LIARS LIBEL LIFTS LIGHT LIKED LIKEN LIKES LILAC LIMBO LIMBS LIMES LIMIT
LINED LINEN LINER LINES LINGO LINKS LIONS LISTS LITER LITHE LITRE LIVED LIVEN LIVER LIVES LIVID
LLAMA LOADS LOANS LOATH LOBBY LOBES LOCAL LOCKS LODGE LOFTY LOGIC LOGOS LONER LOOKS LOOMS LOOPS
LOOSE LORDS LORRY LOSER LOSES LOTUS LOUSE LOUSY LOVED LOVER LOVES LOWER LOWLY LOYAL LUCID LUCKY
LUMPS LUMPY LUNAR LUNCH LUNGE LUNGS LURCH LURED LURES LURID LYING LYRIC
MACAW MADAM MADLY MAGIC MAGMA MAIDS MAILS MAIZE MAJOR MAKER MAKES MALES MALLS MANES MANGO MANIA
MANIC MANOR MAPLE MARCH MARES MARKS MARRY MARSH MASKS MASON MASTS MATCH MATES MATTE MAUVE MAXIM
MAYBE MAYOR MAZES MEALS MEANS MEANT MEATS MEATY MEDAL MEDIA MEDIC MEETS MELEE MELON MELTS MEMOS
MENDS MENUS MERCY MERGE MERIT MERRY MESSY METAL METER METRE METRO MIDST MIGHT MILES MILKY MILLS
MIMED MIMIC MINCE MINDS MINED MINER MINES MINOR MINTS MINTY MINUS MIRED MIRTH MISER MISTS MISTY
MITES MIXED MIXER MIXES MOANS MOATS MOCHA MODEL MODEM MODES MOIST MOLAR MOLES MONEY MONKS MONTH
MOODS MOODY MOONS MOORS MOOSE MOPED MORAL MOSSY MOTEL MOTHS MOTIF MOTOR MOTTO MOULD MOUND MOUNT
MOURN MOUSE MOUTH MOVED MOVER MOVES MOVIE MOWED MOWER MUDDY MULCH MULES MUMMY MUNCH MURAL MURKY
MUSED MUSES MUSHY MUSIC MUSTY MUTED MYTHS
NACHO NAILS NAIVE NAMED NAMES NANNY NASAL NASTY NAVAL NAVEL NEARS NECKS NEEDS NEEDY NEIGH NERDS
NERVE NESTS NEVER NEWER NEWLY NEWTS NICER NICHE NIECE NIFTY NIGHT NINES NINJA NINTH NOBLE NODES
NOISE NOISY NOMAD NOOKS NORMS NORTH NOSED NOSES NOTCH NOTED NOTES NOUNS NOVEL NUDGE NURSE NUTTY
NYLON NYMPH
OASES OASIS OATHS OBEYS OBOES OCCUR OCEAN OCTET ODDER ODDLY ODORS OFFER OFTEN OGRES OILED OKAYS
OLDEN OLDER OLIVE OMEGA OMENS OMITS ONION ONSET OOZED OPALS OPENS OPERA OPTED OPTIC ORATE ORBIT
ORDER ORGAN OTHER OTTER OUGHT OUNCE OUTDO OUTER OVALS OVENS OVERT OWING OWNED OWNER OXIDE OZONE
PACED PACES PACKS PACTS PADDY PAGAN PAGES PAILS PAINS PAINT PAIRS PALED PALER PALMS PANDA PANEL
PANES PANIC PANSY PANTS PAPER PARED PARKA PARKS PARRY PARSE PARTS PARTY PASTA PASTE PASTY PATCH
PATHS PATIO PAUSE PAVED PAWNS PAYER PEACE PEACH PEAKS PEARL PEARS PECAN PEDAL PEELS PEERS PENAL
PENNY PEONY PERCH PERIL PERKS PERKY PESKY PESTO PESTS PETAL PETTY PHASE PHONE PHOTO PIANO PICKS
PICKY PIECE PIERS PIETY PILED PILES PILLS PILOT PINCH PINED PINES PINTS PIOUS PIPED PIPER PIPES
PIQUE PITCH PITHY PIVOT PIXEL PIXIE PIZZA PLACE PLAID PLAIN PLAIT PLANE PLANK PLANS PLANT PLATE
PLAYS PLAZA PLEAD PLEAS PLEAT PLIED PLOTS PLUCK PLUGS PLUMB PLUME PLUMP PLUMS PLUSH POACH POEMS
POETS POINT POISE POKED POKER POLAR POLES POLKA POLLS PONDS POOLS POPPY PORCH PORES PORTS POSED
POSER POSES POSSE POSTS POUCH POUND POURS POWER PRANK PRAWN PRAYS PREEN PRESS PRICE PRICK PRIDE
PRIED PRIME PRINT PRIOR PRISM PRIZE PROBE PRONE PRONG PROOF PROPS PROSE PROUD PROVE PROWL PROXY
PRUNE PSALM PUFFY PULLS PULSE PUMPS PUNCH PUPIL PUPPY PUREE PURER PURGE PURSE PUSHY PUTTY
QUACK QUAIL QUAKE QUALM QUART QUEEN QUELL QUERY QUEST QUEUE QUICK QUIET QUILL QUILT QUIRK QUITE
QUOTA QUOTE
RABBI RACED RACER RACES RACKS RADAR RADIO RAFTS RAGED RAGES RAIDS RAILS RAINS RAINY RAISE RAKED
RAKES RALLY RAMPS RANCH RANGE RANKS RANTS RAPID RARER RASPY RATED RATES RATIO RAVED RAVEN RAYON
RAZOR REACH REACT READS READY REALM REAMS REAPS REARS REBEL REBUS RECAP RECUR REEDS REEDY REEFS
REELS REFER REGAL REIGN REINS RELAX RELAY RELIC REMIT REMIX RENEW RENTS REPAY REPEL REPLY RERUN
RESET RESIN RESTS RETRO RETRY REUSE REVEL REVUE RHINO RHYME RIDER RIDES RIDGE RIFLE RIGHT RIGID
RILED RINDS RINGS RINSE RIOTS RIPEN RIPER RISEN RISER RISES RISKS RISKY RITES RIVAL RIVER RIVET
ROADS ROAMS ROARS ROAST ROBES ROBIN ROBOT ROCKS ROCKY RODEO ROGUE ROLES ROLLS ROOFS ROOKS ROOMS
ROOMY ROOST ROOTS ROPED ROPES ROSES ROTOR ROUGE ROUGH ROUND ROUSE ROUTE ROVER ROWDY ROWED ROWER
ROYAL RUDDY RUDER RUGBY RUINS RULED RULER RULES RUMOR RUNES RUNGS RUNNY RURAL RUSTY
SABLE SACKS SADLY SAFER SAFES SAGAS SAGES SAILS SAINT SALAD SALES SALON SALSA SALTS SALTY SALVE
SAMBA SANDS SANDY SANER SASSY SATED SATIN SAUCE SAUCY SAUNA SAUTE SAVED SAVER SAVES SAVOR SAVVY
SAWED SCALD SCALE SCALP SCALY SCAMP SCAMS SCANS SCANT SCARE SCARF SCARS SCARY SCENE SCENT SCOFF
SCOLD SCONE SCOOP SCOOT SCOPE SCORE SCORN SCOUR SCOUT SCOWL SCRAM SCRAP SCREE SCREW SCRUB SCUBA
SCUFF SEALS SEAMS SEARS SEATS SEDAN SEEDS SEEDY SEEKS SEEMS SEEPS SEERS SEIZE SELLS SENDS SENSE
SEPIA SERUM SERVE SETUP SEVEN SEVER SEWED SEWER SHACK SHADE SHADY SHAFT SHAKE SHAKY SHALE SHALL
SHAME SHANK SHAPE SHARD SHARE SHARK SHARP SHAVE SHAWL SHEAF SHEAR SHEDS SHEEN SHEEP SHEER SHEET
SHELF SHELL SHIED SHIFT SHINE SHINS SHINY SHIPS SHIRE SHIRK SHIRT SHOAL SHOCK SHOES SHONE SHOOK
SHOOT SHOPS SHORE SHORN SHORT SHOTS SHOUT SHOVE SHOWN SHOWS SHOWY SHRED SHREW SHRUB SHRUG SHUNT
SHUTS SHYLY SIDED SIDES SIDLE SIEGE SIEVE SIGHS SIGHT SIGNS SILKS SILKY SILLS SILLY SILOS SINCE
SINEW SINGE SINGS SINKS SINUS SIREN SITAR SITES SIXTH SIXTY SIZED SIZES SKATE SKEIN SKIED SKIER
SKIES SKIFF SKILL SKIMP SKINS SKIPS SKIRT SKULK SKULL SKUNK SLABS SLACK SLAIN SLAMS SLANG SLANT
SLAPS SLASH SLATE SLATS SLEDS SLEEK SLEEP SLEET SLEPT SLICE SLICK SLIDE SLIME SLIMY SLING SLINK
SLIPS SLOPE SLOSH SLOTH SLOTS SLOWS SLUGS SLUMP SLUNG SLURP SLUSH SLYLY SMACK SMALL SMART SMASH
SMEAR SMELL SMELT SMILE SMIRK SMITE SMITH SMOCK SMOKE SMOKY SNACK SNAGS SNAIL SNAKE SNAPS SNARE
SNARL SNEAK SNEER SNIDE SNIFF SNIPE SNOOP SNORE SNORT SNOUT SNOWS SNOWY SNUFF SOAKS SOAPS SOAPY
SOARS SOBER SOCKS SODAS SOFAS SOGGY SOILS SOLAR SOLES SOLID SOLOS SOLVE SONAR SONGS SONIC SOOTY
SORES SORRY SORTS SOULS SOUND SOUPS SOUTH SOWED SPACE SPADE SPANS SPARE SPARK SPARS SPASM SPATE
SPAWN SPEAK SPEAR SPECK SPEED SPELL SPELT SPEND SPENT SPICE SPICY SPIED SPIES SPIKE SPIKY SPILL
SPILT SPINE SPINS SPINY SPIRE SPITE SPLAT SPLIT SPOIL SPOKE SPOOF SPOOK SPOOL SPOON SPORE SPORT
SPOTS SPOUT SPRAY SPREE SPRIG SPURN SPURS SPURT SQUAD SQUAT SQUID STACK STAFF STAGE STAGS STAID
STAIN STAIR STAKE STALE STALK STALL STAMP STAND STANK STARE STARK STARS START STASH STATE STAVE
STAYS STEAD STEAK STEAL STEAM STEED STEEL STEEP STEER STEMS STEPS STERN STEWS STICK STIFF STILE
STILL STILT STING STINK STINT STIRS STOCK STOIC STOKE STOLE STOMP STONE STONY STOOD STOOL STOOP
STOPS STORE STORK STORM STORY STOUT STOVE STRAP STRAW STRAY STREW STRIP STRUM STRUT STUCK STUDY
STUFF STUMP STUNG STUNT STYLE SUAVE SUEDE SUGAR SUING SUITE SUITS SULKY SUNNY SUPER SURER SURGE
SURLY SUSHI SWAMP SWANS SWAPS SWARM SWEAR SWEAT SWEEP SWEET SWELL SWEPT SWIFT SWILL SWIMS SWINE
SWING SWIPE SWIRL SWISH SWOON SWOOP SWORD SWORE SWORN SWUNG SYRUP
TABBY TABLE TABOO TACIT TACKS TACKY TACOS TAILS TAINT TAKEN TAKER TAKES TALES TALKS TALLY TALON
TAMED TAMER TAMES TANGO TANGY TANKS TAPED TAPER TAPES TAPIR TARDY TAROT TARTS TASKS TASTE TASTY
TAUNT TAWNY TAXED TAXES TAXIS TEACH TEAMS TEARS TEARY TEASE TEDDY TEEMS TEENS TEENY TEETH TELLS
TEMPO TEMPT TENDS TENET TENOR TENSE TENTH TENTS TEPID TERMS TERNS TERSE TESTS TESTY TEXTS THANK
THEFT THEIR THEME THERE THESE THICK THIEF THIGH THING THINK THIRD THORN THOSE THREE THREW THROB
THROW THUMB THUMP THYME TIARA TICKS TIDAL TIDES TIERS TIGER TIGHT TILED TILES TILTS TIMED TIMER
TIMES TIMID TINGE TINTS TIPSY TIRED TIRES TITAN TITLE TOADS TOAST TODAY TOKEN TOLLS TOMBS TONAL
TONED TONER TONES TONGS TONIC TOOLS TOOTH TOPAZ TOPIC TORCH TORSO TOTAL TOTEM TOTES TOUCH TOUGH
TOURS TOWED TOWEL TOWER TOWNS TOXIC TOXIN TOYED TRACE TRACK TRACT TRADE TRAIL TRAIN TRAIT TRAMP
TRAMS TRAPS TRASH TRAWL TRAYS TREAD TREAT TREES TREKS TREND TRESS TRIAD TRIAL TRIBE TRICK TRIED
TRIES TRILL TRIMS TRIOS TRIPE TRIPS TRITE TROLL TROOP TROPE TROTS TROUT TROVE TRUCE TRUCK TRUER
TRULY TRUNK TRUSS TRUST TRUTH TUBAS TUBES TULIP TUMMY TUNED TUNER TUNES TUNIC TURBO TURNS TUSKS
TUTOR TWANG TWEAK TWEED TWEET TWICE TWIGS TWINE TWINS TWIRL TWIST TYING TYPED TYPES
UDDER ULCER ULTRA UNCLE UNCUT UNDER UNDID UNDUE UNFIT UNIFY UNION UNITE UNITS UNITY UNLIT UNTIE
UNTIL UNZIP UPEND UPPER UPSET URBAN URGED URGES USAGE USERS USHER USING USUAL USURP UTTER
VAGUE VALET VALID VALOR VALUE VALVE VAPOR VASES VAULT VEERS VEGAN VEILS VEINS VENOM VENTS VENUE
VERBS VERGE VERSE VERVE VESTS VEXED VICAR VIDEO VIEWS VIGIL VIGOR VILLA VINES VINYL VIOLA VIPER
VIRAL VIRUS VISAS VISIT VISOR VISTA VITAL VIVID VIXEN VOCAL VODKA VOGUE VOICE VOLES VOLTS VOTED
VOTER VOTES VOUCH VOWED VOWEL
WACKY WADED WADER WADES WAFER WAGED WAGER WAGES WAGON WAILS WAIST WAITS WAIVE WAKEN WAKES WALKS
WALLS WALTZ WANDS WANED WANES WANTS WARDS WARES WARMS WARNS WARTS WASPS WASTE WATCH WATER WATTS
WAVED WAVER WAVES WAXED WEARS WEARY WEAVE WEDGE WEEDS WEEDY WEEKS WEEPS WEIGH WEIRD WELLS WHACK
WHALE WHARF WHEAT WHEEL WHERE WHICH WHIFF WHILE WHINE WHIRL WHISK WHITE WHOLE WHOOP WHOSE WIDEN
WIDER WIDOW WIDTH WIELD WILES WILLS WINCE WINCH WINDS WINDY WINES WINGS WINKS WIPED WIPER WIPES
WIRED WIRES WISER WISPS WISPY WITCH WITTY WIVES WOKEN WOMAN WOMEN WOODS WOODY WOOED WORDS WORDY
WORKS WORLD WORMS WORRY WORSE WORST WORTH WOULD WOUND WOVEN WRAPS WRATH WREAK WRECK WRENS WREST
WRING WRIST WRITE WRONG WROTE WRUNG WRYLY
YACHT YARDS YARNS YAWNS YEARN YEARS YEAST YELLS YIELD YODEL YOLKS YOUNG YOURS YOUTH YUMMY
ZEBRA ZEROS ZESTY ZONED ZONES
