daughter grandson relative marriage newborn teenager neighbor stranger twins fiance nieces
shoulder backache skeleton eyebrows abdomen muscles tonsils thighs dandruff sneezing pregnant
hospital medicine surgery pharmacy allergic diabetes fracture infected symptoms recovery checkup
dinosaur antelope kangaroo mosquito pheasant starfish lobsters reptiles aquarium predator species
broccoli cucumber lemonade macaroni zucchini cinnamon mandarin pancakes scramble marinade dumpling
bedrooms basement corridor curtains mattress cushions bookend laundry plumbing radiator elevator
trousers sweaters sneakers slippers earrings overalls bikini swimsuit raincoat jewelry buttoned
homework alphabet sentence spelling equation fraction geometry graduate semester tutorial academic
computer internet download password keyboard database browser offline username printers uploaded
business customer employee employer contract deadline discount purchase salaries mortgage currency
police attorney criminal evidence innocent prisoner burglary suspects arrested verdicts custody
election minister politics republic campaign congress majority governor national citizens official
vacation airplane luggage terminal passport souvenir tourists sightsee distance commuter traveled
football baseball champion marathon swimming athletic stadium referees defender exercise practice
musician clarinet trombone concerts audience symphony melodies rehearse festival composer sculptor
princess sorcerer dungeons treasure mermaids monsters enchant fairies kingdoms wizardry villains
mountain volcanic glaciers blizzard humidity tropical moisture twilight universe asteroid meteors
remember consider describe discover continue complete increase organize announce surround struggle
advance discuss respond imagined borrowed promised wondered finished answered prepared betrayed
standard ordinary possible probable positive negative specific separate familiar original terrible
friendly generous cheerful grateful peaceful pleasant powerful colorful romantic gorgeous adorable
actually directly entirely normally possibly probably recently suddenly strongly properly politely
funniest prettier happiest heaviest dirtier sleepier smoother youngest cleverer noisiest quietest
tomorrow midnight calendar schedule birthday weekends holidays interval duration previous nowadays
question argument attitude decision interest language pleasure pressure reaction solution strength
