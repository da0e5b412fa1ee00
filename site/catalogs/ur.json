{
  "deps/extra/data_table/data_table.Say.table_search: Search": "تلاش",
  "deps/extra/data_table/data_table.Say.table_filter: Filter by {column}": "{column} سے چھانٹیں",
  "deps/extra/data_table/data_table.Say.table_filter_in_use: Filter by {column} ({count, number})": "{column} سے چھانٹیں ({count, number})",
  "deps/extra/data_table/data_table.Say.table_yes: Yes": "ہاں",
  "deps/extra/data_table/data_table.Say.table_no: No": "نہیں",
  "deps/extra/data_table/data_table.Say.table_number: {n, number}": "{n, number}",
  "deps/extra/data_table/data_table.Say.table_reset: Reset": "پہلے جیسا کریں",
  "deps/extra/data_table/data_table.Say.table_columns: Columns": "کالم",
  "deps/extra/data_table/data_table.Say.table_resize: Resize {column}": "{column} کی چوڑائی بدلیں",
  "deps/extra/data_table/data_table.Say.table_sort: Sort by": "ترتیب",
  "deps/extra/data_table/data_table.Say.table_unsorted: Default order": "اصل ترتیب",
  "deps/extra/data_table/data_table.Say.table_ascending: {column}, ascending": "{column}، بڑھتی ترتیب",
  "deps/extra/data_table/data_table.Say.table_descending: {column}, descending": "{column}، گھٹتی ترتیب",
  "deps/extra/data_table/data_table.Say.table_sort_rank: {column}, sort {rank, number}": "{column}، ترتیب {rank, number}",
  "deps/extra/data_table/data_table.Say.table_blank: (blank)": "(خالی)",
  "deps/extra/data_table/data_table.Say.table_loading: Loading…": "لوڈ ہو رہا ہے…",
  "deps/extra/data_table/data_table.Say.table_no_rows: Nothing here yet": "ابھی یہاں کچھ نہیں",
  "deps/extra/data_table/data_table.Say.table_no_matches: No results": "کچھ نہیں ملا",
  "deps/extra/data_table/data_table.Say.table_no_matches_hint: Try other words, or fewer filters.": "دوسرے الفاظ یا کم فلٹر آزمائیں۔",
  "deps/extra/data_table/data_table.Say.table_clear_filters: Clear filters": "فلٹر ہٹائیں",
  "deps/extra/data_table/data_table.Say.table_select_row: Select {row}": "{row} منتخب کریں",
  "deps/extra/data_table/data_table.Say.table_select_page: Select all rows shown": "دکھائی گئی سب قطاریں منتخب کریں",
  "deps/extra/data_table/data_table.Say.table_select_all: Select all {total, number}": "سب {total, number} منتخب کریں",
  "deps/extra/data_table/data_table.Say.table_selected: {count, number} of {total, number} selected": "{total, number} میں سے {count, number} منتخب",
  "deps/extra/data_table/data_table.Say.table_clear_selection: Clear selection": "انتخاب ختم کریں",
  "deps/extra/data_table/data_table.Say.table_showing: {first, number}–{last, number} of {total, number}": "{total, number} میں سے {first, number} تا {last, number}",
  "deps/extra/data_table/data_table.Say.table_page_size: Rows per page": "فی صفحہ قطاریں",
  "site/src/words.Say.title: Sandbags Before the Water": "پانی سے پہلے ریت کی بوریاں",
  "site/src/words.Say.tagline: How high can you get the barrier in the hours left?": "باقی وقت میں آپ بند کتنا اونچا کر سکتے ہیں؟",
  "site/src/words.Say.cm: cm": "سم",
  "site/src/words.Say.in_cm: {level} cm": "{level, number} سم",
  "site/src/words.Say.protected_to: In {time}, protected to": "{time} میں حفاظت کی سطح",
  "site/src/words.Say.safe: The water stays out": "پانی باہر رہے گا",
  "site/src/words.Say.thin: Above the water, but only just": "پانی سے اونچا، مگر بہت کم",
  "site/src/words.Say.too_tall_to_trust: Above the water, but too tall to trust": "پانی سے اونچا، مگر اتنا اونچا کہ بھروسا نہیں",
  "site/src/words.Say.flooded: The water gets in": "پانی اندر آ جائے گا",
  "site/src/words.Say.in_doubt: Not sure, since a number is refused": "یقینی نہیں، کیونکہ ایک عدد قبول نہیں ہوا",
  "site/src/words.Say.above_water: That is {by} cm above the water, which is expected at {water} cm.": "یہ پانی سے {by} سم اونچا ہے۔ پانی {water, number} سم تک متوقع ہے۔",
  "site/src/words.Say.below_water: That is {by} cm below the water, which is expected at {water} cm.": "یہ پانی سے {by} سم نیچا ہے۔ پانی {water, number} سم تک متوقع ہے۔",
  "site/src/words.Say.level_with_water: That is level with the water, so the first ripple comes over.": "یہ پانی کے برابر ہے، اس لیے پہلی ہی لہر اوپر سے آ جائے گی۔",
  "site/src/words.Say.lowest_is_crest: The lowest point is the top of the barrier.": "سب سے نیچی جگہ بند کی اوپری سطح ہے۔",
  "site/src/words.Say.lowest_is_ground: The lowest point is the bare ground at peg {peg}.": "سب سے نیچی جگہ کھونٹی {peg} کے پاس خالی زمین ہے۔",
  "site/src/words.Say.lowest_is_gap: The first course isn’t finished, so only the lowest ground’s level counts.": "پہلی تہہ پوری نہیں، اس لیے حفاظت صرف سب سے نیچی زمین کی سطح تک ہے۔",
  "site/src/words.Say.lowest_is_open_end: The lowest point is the open end at peg {peg}, although the bags reach {crest} cm.": "سب سے نیچی جگہ کھونٹی {peg} والا کھلا سرا ہے، حالانکہ بوریاں {crest, number} سم تک پہنچتی ہیں۔",
  "site/src/words.Say.lowest_is_wall: The lowest point is the wall at peg {peg}, although the bags reach {crest} cm.": "سب سے نیچی جگہ کھونٹی {peg} والی دیوار ہے، حالانکہ بوریاں {crest, number} سم تک پہنچتی ہیں۔",
  "site/src/words.Say.protected_now: Protected now": "ابھی حفاظت کی سطح",
  "site/src/words.Say.bags_laid: Bags laid": "لگی ہوئی بوریاں",
  "site/src/words.Say.bags_to_lay: Bags to lay": "باقی بوریاں",
  "site/src/words.Say.sand_taken: Sand this plan takes": "اس منصوبے میں لگنے والی ریت",
  "site/src/words.Say.time_taken: Time this plan takes": "اس منصوبے میں لگنے والا وقت",
  "site/src/words.Say.water_heading: The water": "پانی",
  "site/src/words.Say.water_level: Expected level": "متوقع سطح",
  "site/src/words.Say.margin: Safety margin": "گنجائش",
  "site/src/words.Say.hours_left: Time left": "باقی وقت",
  "site/src/words.Say.hours_unit: hours": "گھنٹے",
  "site/src/words.Say.aim_is: The barrier aims for {level} cm, which is the water plus the margin.": "بند کا ہدف {level, number} سم ہے، یعنی پانی کی سطح جمع حفاظتی گنجائش۔",
  "site/src/words.Say.enter_whole: Enter a whole number from {low} to {high}. Still using {kept}.": "\u2066{low}\u2069 سے {high} تک پورا عدد لکھیں۔ ابھی \u2066{kept}\u2069 ہی استعمال ہو رہا ہے۔",
  "site/src/words.Say.enter_tenths: Enter {low} to {high}, with one decimal at most. Still using {kept}.": "{low} سے {high} تک عدد لکھیں، اعشاریہ کے بعد زیادہ سے زیادہ ایک ہندسہ۔ ابھی {kept} ہی استعمال ہو رہا ہے۔",
  "site/src/words.Say.first_whole: Enter a whole number from {low} to {high}.": "\u2066{low}\u2069 سے {high} تک پورا عدد لکھیں۔",
  "site/src/words.Say.first_tenths: Enter {low} to {high}, with one decimal at most.": "{low} سے {high} تک عدد لکھیں، اعشاریہ کے بعد زیادہ سے زیادہ ایک ہندسہ۔",
  "site/src/words.Say.refused_using: The entry in “{field}” is refused, so {kept} is still in use.": "خانہ ”{field}“ کا اندراج قبول نہیں ہوا، اس لیے ابھی \u2066{kept}\u2069 ہی استعمال ہو رہا ہے۔",
  "site/src/words.Say.refused_empty: The entry in “{field}” is refused, so the plan does without it.": "خانہ ”{field}“ کا اندراج قبول نہیں ہوا، اس لیے منصوبہ اس کے بغیر بنا ہے۔",
  "site/src/words.Say.measure_this: Measure this and enter it.": "اسے ناپ کر یہاں لکھیں۔",
  "site/src/words.Say.side_heading: The barrier, seen from the clinic": "بند، کلینک کی طرف سے",
  "site/src/words.Say.side_description: The courses of bags over the ground, with the water level and the lowest point": "زمین پر بوریوں کی تہیں، پانی کی سطح اور سب سے نیچی جگہ",
  "site/src/words.Say.side_hint: Drag the pegs or the water. Darker courses are wider. Heights are stretched, so one drawn bag may stand for several.": "کھونٹیوں یا پانی کو اوپر نیچے کھینچیں۔ گہرے رنگ کی تہیں زیادہ چوڑی ہیں۔ اونچائی بڑھا کر دکھائی گئی ہے، اس لیے تصویر کی ایک بوری کئی بوریوں کے برابر ہو سکتی ہے۔",
  "site/src/words.Say.key_in_time: Laid in time": "وقت پر لگ جائیں گی",
  "site/src/words.Say.key_missing: Out of reach": "نہیں لگ سکیں گی",
  "site/src/words.Say.key_laid: Already laid": "لگ چکی ہیں",
  "site/src/words.Say.key_begun: Laid, with more to add": "لگی ہیں، مزید لگانی ہیں",
  "site/src/words.Say.aim_label: Aim {level} cm": "ہدف {level, number} سم",
  "site/src/words.Say.lowest_label: Lowest point {level} cm": "سب سے نیچی جگہ {level, number} سم",
  "site/src/words.Say.ground_heading: The ground": "زمین",
  "site/src/words.Say.ground_hint: Put a peg wherever the slope changes. Measure every height, the water’s too, from one mark, such as the lowest peg.": "جہاں ڈھلوان بدلے وہاں کھونٹی لگائیں۔ ہر اونچائی، پانی کی بھی، ایک ہی نشان سے ناپیں، مثلاً سب سے نیچی کھونٹی سے۔",
  "site/src/words.Say.shape: Shape": "شکل",
  "site/src/words.Say.shape_line: Line": "لکیر",
  "site/src/words.Say.shape_ring: Ring": "گھیرا",
  "site/src/words.Say.ring_hint: The ring closes from peg {last} back to A, so it has no ends.": "گھیرا کھونٹی {last} سے واپس A پر بند ہوتا ہے، اس لیے اس کا کوئی سرا نہیں۔",
  "site/src/words.Say.pegs: Pegs": "کھونٹیاں",
  "site/src/words.Say.peg: Peg": "کھونٹی",
  "site/src/words.Say.ground: Ground": "زمین",
  "site/src/words.Say.to_next: To the next": "اگلی تک فاصلہ",
  "site/src/words.Say.peg_actions: Add or remove": "لگائیں یا ہٹائیں",
  "site/src/words.Say.m: m": "میٹر",
  "site/src/words.Say.ground_at: Ground at peg {peg}": "کھونٹی {peg} پر زمین",
  "site/src/words.Say.distance: Distance from {from} to {to}": "{from} سے {to} تک فاصلہ",
  "site/src/words.Say.add_peg: Add a peg": "کھونٹی لگائیں",
  "site/src/words.Say.add_peg_after: Add a peg after {peg}": "{peg} کے بعد کھونٹی لگائیں",
  "site/src/words.Say.remove_peg: Remove peg {peg}": "کھونٹی {peg} ہٹائیں",
  "site/src/words.Say.meets_wall: End {peg} is sealed against a wall or bank": "سرا {peg} دیوار یا پشتے سے اچھی طرح جڑا ہے",
  "site/src/words.Say.wall_top: Its top is at": "اس کی اوپری سطح",
  "site/src/words.Say.wall_top_at: Top of the wall at {peg}": "{peg} پر دیوار کی اوپری سطح",
  "site/src/words.Say.bags_heading: The bags and the sand": "بوریاں اور ریت",
  "site/src/words.Say.usual_sacks: Usual sacks": "عام بوریاں",
  "site/src/words.Say.sandbag: Sandbag": "ریت کی بوری",
  "site/src/words.Say.cement_sack: Cement sack": "سیمنٹ کی بوری",
  "site/src/words.Say.grain_sack: Grain sack": "اناج کی بوری",
  "site/src/words.Say.bag_length: Length": "لمبائی",
  "site/src/words.Say.bag_width: Width": "چوڑائی",
  "site/src/words.Say.bag_thickness: Thickness": "موٹائی",
  "site/src/words.Say.bag_hint: Measure one that’s half filled, laid flat and trodden down. This one weighs about {kilograms} kg.": "آدھی بھری بوری کو لٹا کر اور پاؤں سے دبا کر ناپیں۔ اس بوری کا وزن تقریباً {kilograms} کلو ہے۔",
  "site/src/words.Say.sand: Sand": "ریت",
  "site/src/words.Say.cubic_meters: m³": "میٹر³",
  "site/src/words.Say.base_width: Width of the base": "بنیاد کی چوڑائی",
  "site/src/words.Say.spread_two: 2 × the height": "اونچائی سے دو گنا",
  "site/src/words.Say.spread_three: 3 × the height (sturdier)": "اونچائی سے تین گنا (زیادہ مضبوط)",
  "site/src/words.Say.sand_hint: That sand fills {bags, plural, one {# bag} other {# bags}}. A heap of 100 cubic feet is 2.8 m³.": "اس ریت سے {bags, plural, one {# بوری بھرے گی} other {# بوریاں بھریں گی}}۔ 100 مکعب فٹ کا ڈھیر 2.8 مکعب میٹر ہوتا ہے۔",
  "site/src/words.Say.sand_left: Count the sand in the laid bags too. With {laid, number} laid, there’s sand left for {left, plural, one {# bag} other {# bags}}.": "لگی ہوئی بوریوں کی ریت بھی اس میں گنیں۔ {laid, number} لگنے کے بعد {left, plural, one {# بوری} other {# بوریوں}} کی ریت باقی ہے۔",
  "site/src/words.Say.spare_bags: Spare bags": "اضافی بوریاں",
  "site/src/words.Say.percent: %": "فیصد",
  "site/src/words.Say.spares_hint: Some sacks always tear. Spares are empty sacks, and take no sand or time.": "کچھ بوریاں ہمیشہ پھٹ جاتی ہیں۔ اضافی بوریاں خالی ہوتی ہیں، اور ان پر نہ ریت لگتی ہے نہ وقت۔",
  "site/src/words.Say.crew_heading: {helpers, plural, one {The # helper} other {The # helpers}}": "{helpers, number} رضاکار",
  "site/src/words.Say.pace_is: Together they lay {pace, plural, one {# bag} other {# bags}} an hour": "سب مل کر فی گھنٹہ {pace, plural, one {# بوری} other {# بوریاں}} لگاتے ہیں",
  "site/src/words.Say.filling: Filling": "بھرنا",
  "site/src/words.Say.carrying: Carrying": "ڈھونا",
  "site/src/words.Say.laying: Laying": "لگانا",
  "site/src/words.Say.sets_the_pace: Sets the pace": "رفتار اسی سے ہے",
  "site/src/words.Say.people_on: {job}: people": "{job}: افراد",
  "site/src/words.Say.one_more: {job}: one more": "{job}: ایک اور",
  "site/src/words.Say.one_fewer: {job}: one fewer": "{job}: ایک کم",
  "site/src/words.Say.rate_of: {job}: each manages": "{job}: ایک فرد کی رفتار",
  "site/src/words.Say.each_manages: Each manages": "ایک فرد کی رفتار",
  "site/src/words.Say.bags_an_hour: bags an hour": "بوریاں فی گھنٹہ",
  "site/src/words.Say.output: Could do {bags, plural, one {# bag} other {# bags}} an hour": "فی گھنٹہ {bags, plural, one {# بوری} other {# بوریاں}} ممکن",
  "site/src/words.Say.best_is: The best division is {filling} filling, {carrying} carrying and {laying} laying, for {pace, number} bags an hour.": "بہترین تقسیم: {filling} بھریں، {carrying} ڈھوئیں اور {laying} لگائیں۔ رفتار {pace, number} بوریاں فی گھنٹہ ہو گی۔",
  "site/src/words.Say.use_best: Use this division": "یہ تقسیم اپنائیں",
  "site/src/words.Say.already_best: No other division of these helpers is faster.": "ان رضاکاروں کی کوئی اور تقسیم اس سے تیز نہیں۔",
  "site/src/words.Say.too_few_helpers: Each helper has one job, so it takes at least three to lay a bag.": "ہر رضاکار کا ایک ہی کام ہے، اس لیے کم از کم تین افراد چاہییں۔",
  "site/src/words.Say.too_many_helpers: The page can plan for {most} helpers at most.": "یہ صفحہ زیادہ سے زیادہ {most} رضاکاروں کا حساب کر سکتا ہے۔",
  "site/src/words.Say.rates_hint: Faded figures would be waiting for the slowest job. The rates are guesses, so time your own helpers, rests included. A long carry is much slower.": "مدھم دکھائے گئے افراد سب سے سست کام کا انتظار کریں گے۔ یہ رفتاریں اندازے ہیں، اس لیے اپنے رضاکاروں کی رفتار آرام سمیت خود ناپیں۔ دور سے ڈھونے میں کہیں زیادہ وقت لگتا ہے۔",
  "site/src/words.Say.by_stretch: Bags by stretch": "ہر حصے کی بوریاں",
  "site/src/words.Say.by_course: Bags by course": "ہر تہہ کی بوریاں",
  "site/src/words.Say.stretch: Stretch": "حصہ",
  "site/src/words.Say.stretch_length: Length": "لمبائی",
  "site/src/words.Say.courses: Courses": "تہیں",
  "site/src/words.Say.widest: Widest base": "سب سے چوڑی بنیاد",
  "site/src/words.Say.bags: Bags": "بوریاں",
  "site/src/words.Say.course: Course": "تہہ",
  "site/src/words.Say.course_top: Top at": "اوپری سطح",
  "site/src/words.Say.bags_across: Bags across": "چوڑائی میں بوریاں",
  "site/src/words.Say.course_place: Where, from peg A": "کہاں، کھونٹی A سے",
  "site/src/words.Say.done_after: Done after": "کتنی دیر میں مکمل",
  "site/src/words.Say.bags_in_all: Bags in all": "کل بوریاں",
  "site/src/words.Say.laid: Laid": "لگ چکیں",
  "site/src/words.Say.to_lay: To lay": "باقی",
  "site/src/words.Say.with_spares: With spares": "اضافی سمیت",
  "site/src/words.Say.bags_with_spares: Bags with spares": "اضافی سمیت بوریاں",
  "site/src/words.Say.evened_out: The largest row has {bags, plural, one {# more spare} other {# more spares}}, so that both tables add up to the same number.": "سب سے بڑی تعداد میں {bags, plural, one {# اضافی بوری اور شامل ہے} other {# اضافی بوریاں اور شامل ہیں}}، تاکہ دونوں جدولوں کا میزان برابر رہے۔",
  "site/src/words.Say.across_to_add: Across to add": "چوڑائی میں مزید",
  "site/src/words.Say.add_on: {across} on {stretches}": "{stretches} پر {across}",
  "site/src/words.Say.nothing_to_add: None": "کچھ نہیں",
  "site/src/words.Say.above_plan: None: it’s above the plan": "کچھ نہیں: یہ منصوبے سے اوپر ہے",
  "site/src/words.Say.done_from_now: Done after, from now": "اب سے کتنی دیر میں مکمل",
  "site/src/words.Say.no_courses: There are no courses to lay.": "لگانے کو کوئی تہہ نہیں۔",
  "site/src/words.Say.in_meters: {length} m": "{length} میٹر",
  "site/src/words.Say.from_to: {from}–{to} m": "{from} تا {to} میٹر",
  "site/src/words.Say.in_minutes: {minutes} min": "{minutes} منٹ",
  "site/src/words.Say.in_hours: {hours} h": "{hours} گھنٹے",
  "site/src/words.Say.in_hours_and_minutes: {hours} h {minutes} min": "{hours} گھنٹے {minutes} منٹ",
  "site/src/words.Say.laying_hint: Finish each course before the next. Lay the bags lengthwise, over the joints below, and tread them down. Cover the water’s side with plastic sheet.": "اگلی تہہ سے پہلے ہر تہہ پوری کریں۔ بوریاں لمبائی کے رخ، نیچے کے جوڑوں کے اوپر رکھیں اور پاؤں سے دبائیں۔ پانی والی طرف پلاسٹک کی شیٹ ڈالیں۔",
  "site/src/words.Say.aim_reached: The aim is within reach": "ہدف پورا ہو سکتا ہے",
  "site/src/words.Say.to_reach: What it takes to reach {level} cm": "{level, number} سم تک پہنچنے کے لیے کیا چاہیے",
  "site/src/words.Say.no_barrier_needed: The ground is high enough all along the line, so it needs no bags.": "پوری لکیر پر زمین کافی اونچی ہے، اس لیے بوریوں کی ضرورت نہیں۔",
  "site/src/words.Say.full_barrier: The full barrier has {courses, plural, one {# course} other {# courses}}. It takes {bags, plural, one {# bag} other {# bags}} and {sand} m³ of sand.": "پورے بند میں {courses, plural, one {# تہہ ہے} other {# تہیں ہیں}}۔ اس کے لیے {bags, plural, one {# بوری} other {# بوریاں}} اور {sand} مکعب میٹر ریت چاہیے۔",
  "site/src/words.Say.full_lacks: The full barrier has {courses, plural, one {# course} other {# courses}}. It still lacks {bags, plural, one {# bag} other {# bags}}, or {sand} m³ of sand.": "پورے بند میں {courses, plural, one {# تہہ ہے} other {# تہیں ہیں}}۔ اس میں ابھی {bags, plural, one {# بوری} other {# بوریوں}} یعنی {sand} مکعب میٹر ریت کی کمی ہے۔",
  "site/src/words.Say.full_stands: The full barrier already stands, and lacks no bags.": "پورا بند بن چکا ہے، اور اس میں کسی بوری کی کمی نہیں۔",
  "site/src/words.Say.close_open_end: Water above {level} cm comes round the open end at peg {peg}. Carry the line on to higher ground, seal it against a wall, or close it into a ring.": "{level, number} سم سے اونچا پانی کھونٹی {peg} والے کھلے سرے سے اندر آ جائے گا۔ بند کو اونچی زمین تک لے جائیں، دیوار سے جوڑیں، یا گھیرا پورا کریں۔",
  "site/src/words.Say.raise_wall: Water above {level} cm comes over the wall at peg {peg}. Carry the line on to something higher, or close it into a ring.": "{level, number} سم سے اونچا پانی کھونٹی {peg} والی دیوار کے اوپر سے آ جائے گا۔ بند کو کسی اونچی جگہ تک لے جائیں، یا گھیرا پورا کریں۔",
  "site/src/words.Say.measure_wall: Measure the top of the wall at peg {peg}, and enter it. Until then, that end counts as open.": "کھونٹی {peg} والی دیوار کی اوپری سطح ناپ کر لکھیں۔ تب تک یہ سرا کھلا شمار ہو گا۔",
  "site/src/words.Say.measure_way_back: Measure the distance from peg {last} back to A, and enter it. Until then, the plan is for a line, and not a ring.": "کھونٹی {last} سے واپس A تک فاصلہ ناپ کر لکھیں۔ تب تک منصوبہ لکیر کا ہے، گھیرے کا نہیں۔",
  "site/src/words.Say.fill_job: {job}: nobody has this job, so no bags get laid. Put someone on it.": "{job}: اس کام پر کوئی نہیں ہے، اس لیے کوئی بوری نہیں لگے گی۔ کسی کو اس پر لگائیں۔",
  "site/src/words.Say.dividing_gives: The same helpers, better divided, protect to {level} cm.": "یہی رضاکار بہتر تقسیم سے {level, number} سم تک حفاظت دے سکتے ہیں۔",
  "site/src/words.Say.dividing_is_enough: With the best division, every bag could be laid in time.": "تقسیم بہترین ہو تو سب بوریاں وقت پر لگ سکتی ہیں۔",
  "site/src/words.Say.divide_them: Divide them": "تقسیم کریں",
  "site/src/words.Say.find_helpers: With {more, plural, one {# more helper} other {# more helpers}} and the best division, every bag could be laid in time.": "مزید {more, number} رضاکار ہوں اور تقسیم بہترین ہو تو سب بوریاں وقت پر لگ سکتی ہیں۔",
  "site/src/words.Say.find_time: As they’re divided now, the helpers would need {time}.": "موجودہ تقسیم کے ساتھ رضاکاروں کو {time} لگیں گے۔",
  "site/src/words.Say.find_sand: Find {more} m³ more sand.": "مزید {more} مکعب میٹر ریت کا بندوبست کریں۔",
  "site/src/words.Say.too_tall: The full barrier would stand {height} cm tall. One that tall can slide or burst, so get an engineer’s advice, and plan to move out.": "پورا بند {height} سم اونچا ہو گا۔ اتنا اونچا بند کھسک یا ٹوٹ سکتا ہے، اس لیے انجینئر سے مشورہ کریں اور جگہ خالی کرنے کی تیاری رکھیں۔",
  "site/src/words.Say.laid_too_tall: The bags that are laid reach {height} cm above the lowest peg. A barrier that tall can slide or burst, so get an engineer’s advice, and plan to move out.": "لگی ہوئی بوریاں سب سے نیچی کھونٹی سے {height} سم اونچی ہیں۔ اتنا اونچا بند کھسک یا ٹوٹ سکتا ہے، اس لیے انجینئر سے مشورہ کریں اور جگہ خالی کرنے کی تیاری رکھیں۔",
  "site/src/words.Say.caution: This is an estimate, and sandbags always seep. Move patients and medicines up early, and leave if you’re told to.": "یہ ایک اندازہ ہے، اور بوریوں سے پانی ہمیشہ رستا ہے۔ مریضوں اور دواؤں کو پہلے ہی اونچی جگہ لے جائیں، اور نکلنے کو کہا جائے تو نکل جائیں۔",
  "site/src/words.Say.sand_used: Sand used": "لگنے والی ریت",
  "site/src/words.Say.in_cubic_meters: {sand} m³": "{sand} میٹر³",
  "site/src/words.Say.start_from: Start from…": "نمونے…",
  "site/src/words.Say.example_hollow: Example: a hollow between two banks": "مثال: دو پشتوں کے بیچ نشیب",
  "site/src/words.Say.example_ring: Example: a ring round the clinic": "مثال: کلینک کے گرد گھیرا",
  "site/src/words.Say.example_open_end: Example: a line with an open end": "مثال: کھلے سرے والا بند",
  "site/src/words.Say.example_blank: Two pegs on flat ground": "ہموار زمین پر دو کھونٹیاں",
  "site/src/words.Say.replace_own: Replace all the figures that you’ve entered?": "کیا آپ کے لکھے ہوئے سب اعداد بدل دیے جائیں؟",
  "site/src/words.Say.clears_record: This also clears the record of the bags that are laid.": "اس سے لگی ہوئی بوریوں کا ریکارڈ بھی مٹ جائے گا۔",
  "site/src/words.Say.replace_them: Replace them": "بدل دیں",
  "site/src/words.Say.keep_mine: Keep mine": "میرے اعداد رہنے دیں",
  "site/src/words.Say.is_example: This ground is made up.": "یہ زمین فرضی ہے۔",
  "site/src/words.Say.enter_own: Enter your own": "اپنی پیمائش لکھیں",
  "site/src/words.Say.undo: Undo": "تبدیلی واپس لیں",
  "site/src/words.Say.redo: Redo": "دوبارہ کریں",
  "site/src/words.Say.water_handle: Water": "پانی",
  "site/src/words.Say.water_label: Water {level} cm": "پانی {level, number} سم",
  "site/src/words.Say.peg_named: Peg {peg}": "کھونٹی {peg}",
  "site/src/words.Say.section_heading: A cut across it": "بند کا کٹا ہوا رخ",
  "site/src/words.Say.section_place: Where to cut": "کہاں سے دیکھیں",
  "site/src/words.Say.section_description: The bags stacked in a pyramid between the water and the clinic, beside a person for scale": "پانی اور کلینک کے بیچ اہرام کی شکل میں بوریاں، اور اندازے کے لیے ساتھ کھڑا ایک فرد",
  "site/src/words.Say.deepest_peg: Deepest (peg {peg})": "سب سے گہری جگہ ({peg})",
  "site/src/words.Say.base_is: Base {width} cm": "بنیاد {width} سم",
  "site/src/words.Say.section_size: At peg {peg} it stands {height} cm tall, on a base {across, plural, one {# bag} other {# bags}} across.": "کھونٹی {peg} پر بند {height} سم اونچا ہے، اور بنیاد کی چوڑائی {across, plural, one {# بوری} other {# بوریاں}} ہے۔",
  "site/src/words.Say.no_bags_here: There are no bags at peg {peg}.": "کھونٹی {peg} پر کوئی بوری نہیں۔",
  "site/src/words.Say.planned_size: At peg {peg} the plan is {height} cm tall, and needs a base {across, plural, one {# bag} other {# bags}} across.": "کھونٹی {peg} پر منصوبے کا بند {height} سم اونچا ہے، اور اسے {across, plural, one {# بوری} other {# بوریاں}} چوڑی بنیاد چاہیے۔",
  "site/src/words.Say.none_planned_here: The plan needs no bags at peg {peg}.": "منصوبے میں کھونٹی {peg} پر کوئی بوری درکار نہیں۔",
  "site/src/words.Say.laid_here: The dark bags are already laid on {stretch}, and any light ones are to lay.": "گہرے رنگ کی بوریاں {stretch} پر لگ چکی ہیں، اور ہلکے رنگ کی لگانی باقی ہیں۔",
  "site/src/words.Say.none_laid_here: None of these are laid yet on {stretch}.": "{stretch} پر ان میں سے ابھی کوئی نہیں لگی۔",
  "site/src/words.Say.from_above: From above": "اوپر سے",
  "site/src/words.Say.top_description: The barrier from above, widest where the ground is lowest": "بند اوپر سے، جہاں زمین سب سے نیچی ہے وہاں سب سے چوڑا",
  "site/src/words.Say.watch: Watch it go up": "بنتا دیکھیں",
  "site/src/words.Say.pause: Pause": "روکیں",
  "site/src/words.Say.time_worked: Time worked": "کام کا گزرا وقت",
  "site/src/words.Say.bags_after: {bags, plural, one {# bag} other {# bags}} after {time}": "{time} میں {bags, plural, one {# بوری} other {# بوریاں}}",
  "site/src/words.Say.more_after: {bags, number} more after {time}": "{time} میں مزید {bags, number}",
  "site/src/words.Say.time_for: Time for {bags, plural, one {# bag} other {# bags}}": "وقت کی گنجائش: {bags, plural, one {# بوری} other {# بوریاں}}",
  "site/src/words.Say.sand_for: Sand for {bags, plural, one {# bag} other {# bags}}": "ریت کی گنجائش: {bags, plural, one {# بوری} other {# بوریاں}}",
  "site/src/words.Say.sand_left_for: Sand left for {bags, plural, one {# bag} other {# bags}}": "باقی ریت کی گنجائش: {bags, plural, one {# بوری} other {# بوریاں}}",
  "site/src/words.Say.bags_short: {bags, number} short": "{bags, number} کم",
  "site/src/words.Say.bags_spare: {bags, number} to spare": "{bags, number} زائد",
  "site/src/words.Say.copy_message: Copy as a message": "پیغام کاپی کریں",
  "site/src/words.Say.print: Print": "پرنٹ",
  "site/src/words.Say.copied: Copied. Paste it into an SMS or WhatsApp.": "کاپی ہو گیا۔ اسے ایس ایم ایس یا واٹس ایپ میں پیسٹ کریں۔",
  "site/src/words.Say.not_copied: This browser wouldn’t copy it.": "یہ براؤزر کاپی نہیں کر سکا۔",
  "site/src/words.Say.protected_in_time: In {time}, protected to {level} cm": "{time} میں {level, number} سم تک حفاظت",
  "site/src/words.Say.message_crew: Helpers: {filling} filling, {carrying} carrying, {laying} laying": "رضاکار: {filling} بھریں، {carrying} ڈھوئیں، {laying} لگائیں",
  "site/src/words.Say.message_total: Bags in all: {bags, number}": "کل بوریاں: {bags, number}",
  "site/src/words.Say.message_now: Protected now: {level} cm": "ابھی حفاظت: {level, number} سم تک",
  "site/src/words.Say.bags_laid_are: Bags laid: {bags, number}": "لگی ہوئی بوریاں: {bags, number}",
  "site/src/words.Say.message_takes: This plan takes: {bags, plural, one {# bag} other {# bags}}, {sand} m³ of sand and {time}": "اس منصوبے میں لگیں گے: {bags, plural, one {# بوری} other {# بوریاں}}، {sand} مکعب میٹر ریت اور {time}",
  "site/src/words.Say.message_spares: Bags with spares: {bags, number}": "اضافی سمیت بوریاں: {bags, number}",
  "site/src/words.Say.message_stretch: {stretch}: {count}, base up to {base} cm": "حصہ {stretch}: {count}، بنیاد {base} سم تک",
  "site/src/words.Say.count_of_bags: {bags, plural, one {# bag} other {# bags}}": "{bags, plural, one {# بوری} other {# بوریاں}}",
  "site/src/words.Say.count_to_lay: {bags, number} to lay": "{bags, number} باقی",
  "site/src/words.Say.count_with_spares: {count} ({sacks, number} with spares)": "{count} (اضافی سمیت {sacks, number})",
  "site/src/words.Say.record_progress: Record progress": "پیش رفت درج کریں",
  "site/src/words.Say.courses_finished: Courses that are finished": "جو تہیں پوری ہو چکی ہیں",
  "site/src/words.Say.choose_courses: Choose…": "چنیں…",
  "site/src/words.Say.one_course: Course {course}": "تہہ {course}",
  "site/src/words.Say.courses_from_to: Courses {from} to {to}": "تہیں {from} تا {to}",
  "site/src/words.Say.where_finished: Where they’re finished": "کہاں پوری ہوئی ہیں",
  "site/src/words.Say.whole_line: The whole line": "پوری لکیر",
  "site/src/words.Say.chosen_stretches: Chosen stretches": "چنے ہوئے حصے",
  "site/src/words.Say.mark_finished: Mark as finished": "پوری ہونے کا نشان لگائیں",
  "site/src/words.Say.check_widths: If the plan has changed since the bags went down, check the widths that this fills in.": "اگر بوریاں لگنے کے بعد منصوبہ بدلا ہے تو اس سے بھرنے والی چوڑائیاں جانچ لیں۔",
  "site/src/words.Say.mark_first: These aren’t marked yet. Press “Mark as finished”, or choose none.": "ان پر ابھی نشان نہیں لگا۔ ”پوری ہونے کا نشان لگائیں“ دبائیں، یا کوئی تہہ نہ چنیں۔",
  "site/src/words.Say.nothing_to_mark: The plan has no courses to mark as finished. Enter the widths below.": "منصوبے میں نشان لگانے کو کوئی تہہ نہیں۔ چوڑائیاں نیچے لکھیں۔",
  "site/src/words.Say.widths_heading: Bags across that are laid": "چوڑائی میں لگی ہوئی بوریاں",
  "site/src/words.Say.widths_hint: Marking fills in the plan’s widths. Tap a stretch to correct them. Count only rows that are finished along all of the course’s part of that stretch.": "نشان لگانے سے منصوبے کی چوڑائیاں بھر جاتی ہیں۔ درست کرنے کے لیے کسی حصے کو دبائیں۔ صرف وہ قطاریں گنیں جو اس حصے میں تہہ کی پوری لمبائی پر لگ چکی ہیں۔",
  "site/src/words.Say.correct_stretch: Correct {stretch}": "{stretch} درست کریں",
  "site/src/words.Say.width_of: Course {course} on {stretch}": "{stretch} پر تہہ {course}",
  "site/src/words.Say.widths_are: {courses}: {widths} across": "{courses}: چوڑائی میں {widths}",
  "site/src/words.Say.nothing_laid: Nothing laid": "کچھ نہیں لگا",
  "site/src/words.Say.above_the_aim: The ground is high enough": "زمین کافی اونچی ہے",
  "site/src/words.Say.needs_correcting: A width is refused": "ایک چوڑائی قبول نہیں",
  "site/src/words.Say.overhang: Course {course} on {stretch} can’t be {across} across, since course {lower} is {under} across.": "{stretch} پر تہہ {course} کی چوڑائی {across} نہیں ہو سکتی، کیونکہ تہہ {lower} کی چوڑائی {under} ہے۔",
  "site/src/words.Say.about_width: Course {course} on {stretch}: {note}": "{stretch} پر تہہ {course}: {note}",
  "site/src/words.Say.hours_now: Time left now": "اب باقی وقت",
  "site/src/words.Say.hours_required: Enter the time that’s left now, so that no hour counts twice.": "اب جتنا وقت باقی ہے وہ لکھیں، تاکہ کوئی گھنٹہ دو بار نہ گنا جائے۔",
  "site/src/words.Say.save: Save": "محفوظ کریں",
  "site/src/words.Say.cancel: Cancel": "منسوخ کریں",
  "site/src/words.Say.form_outdated: The figures changed while the form was open, so it wasn’t saved. Open it again.": "فارم کھلا تھا کہ اعداد بدل گئے، اس لیے وہ محفوظ نہیں ہوا۔ اسے دوبارہ کھولیں۔",
  "site/src/words.Say.clear_record: Clear the record": "ریکارڈ مٹائیں",
  "site/src/words.Say.ask_to_clear: Clear the record, and plan from bare ground?": "کیا ریکارڈ مٹا کر خالی زمین سے منصوبہ بنایا جائے؟",
  "site/src/words.Say.clear_it: Clear it": "مٹا دیں",
  "site/src/words.Say.keep_it: Keep it": "رہنے دیں",
  "site/src/words.Say.forgot_stretches: The record of {stretches} is forgotten: {bags, plural, one {# bag} other {# bags}}.": "{stretches} کا ریکارڈ مٹ گیا ہے: {bags, plural, one {# بوری} other {# بوریاں}}۔",
  "site/src/words.Say.forgot_former: The record of what was {stretches} is forgotten: {bags, plural, one {# bag} other {# bags}}.": "سابقہ {stretches} کا ریکارڈ مٹ گیا ہے: {bags, plural, one {# بوری} other {# بوریاں}}۔",
  "site/src/words.Say.forgot_all: The whole record is forgotten: {bags, plural, one {# bag} other {# bags}}.": "پورا ریکارڈ مٹ گیا ہے: {bags, plural, one {# بوری} other {# بوریاں}}۔",
  "document: Sandbags Before the Water": "پانی سے پہلے ریت کی بوریاں",
  "document: Plan a level sandbag barrier over uneven ground, and see how high you can get it in the hours left.": "ناہموار زمین پر ریت کی بوریوں کے ہموار بند کا منصوبہ بنائیں، اور دیکھیں کہ باقی وقت میں وہ کتنا اونچا ہو سکتا ہے۔",
  "text: Your changes couldn't be saved on this device.": "آپ کی تبدیلیاں اس آلے پر محفوظ نہیں ہو سکیں۔",
  "text: This page changed before you could answer “{text}”": "آپ کے جواب سے پہلے صفحہ بدل گیا: ”{text}“",
  "text: A change wasn't kept, because its item has been closed, replaced or removed.": "ایک تبدیلی محفوظ نہیں ہوئی، کیونکہ جس چیز میں کی گئی تھی وہ بند، تبدیل یا ختم ہو چکی ہے۔",
  "text: Cancel": "منسوخ کریں",
  "text: OK": "ٹھیک ہے",
  "text: Dismiss": "بند کریں",
  "text: This isn't valid.": "یہ درست نہیں۔",
  "text: This page has changed, and your text may not have been saved. You had typed: “{text}”": "یہ صفحہ بدل گیا ہے، اور شاید آپ کا لکھا محفوظ نہیں ہوا۔ آپ نے لکھا تھا: ”{text}“",
  "text: That could be two numbers. Write {whole} or {decimal}.": "اس کے دو مطلب ہو سکتے ہیں۔ {whole} یا {decimal} لکھیں۔",
  "text: That wasn't saved, because this has changed since you opened it. Please check it and try again.": "یہ محفوظ نہیں ہوا، کیونکہ آپ کے کھولنے کے بعد یہ بدل گیا ہے۔ اسے دیکھ کر دوبارہ کوشش کریں۔",
  "text: Something went wrong.": "کچھ خرابی ہو گئی۔",
  "text: Notifications": "اطلاعات",
  "text: This page did not load fully.": "یہ صفحہ پورا لوڈ نہیں ہوا۔",
  "text: This browser is too old for this page, so parts of it may not work.": "یہ براؤزر اس صفحے کے لیے بہت پرانا ہے، اس لیے کچھ حصے شاید کام نہ کریں۔",
  "text: Reload": "دوبارہ لوڈ کریں",
  "text: (what you haven't saved will be lost)": "(جو محفوظ نہیں ہوا وہ ضائع ہو جائے گا)"
}
