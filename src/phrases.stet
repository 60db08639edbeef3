// What generated teams are made of.

// Each line adds phrases of the kind that's named first, and all of a kind are equally likely. In a
// phrase, `$kind` stands for a phrase of that kind, and `#type` for a name of that type that's in
// scope.
const notation = """
  number     = #number | #number | #number | #number | $literal | $literal | $point.$axis
  number     = distance($point, $point) | distance(me.position, $point) | length($point)
  number     = #number $operator $number | ($number $operator #number) * $literal
  number     = abs($number) | min($number, #number) | max($literal, $number)
  number     = clamp($number, 0, $literal) | #player.stamina | $undeclared
  literal    = 0 | 1 | 2 | $digit | $digit | $digit$digit | 0.$digit | 0.$digit5 | $digit.5
  digit      = 1 | 2 | 3 | 4 | 5 | 6 | 7 | 8 | 9
  axis       = x | y
  operator   = + | + | - | - | * | /
  point      = #point | #point | #point | #player.position | #player.position | ball.position
  point      = ball.velocity | their_goal.center | our_goal.center | vec($number, $literal)
  point      = normalize($point - #point) | lerp(#point, $point, 0.$digit)
  player     = #player | #player | nearest($side, $point) | $side[$digit]
  side       = teammates | opponents
  condition  = $number < $number | #number > $number | #number >= $literal
  condition  = #player.has_ball | not #player.has_ball | #player.number != me.number
  condition  = $condition and #number < $literal | #number == 0 or $condition
  action     = move_to($point, $effort) | move_to($point, $effort) | dribble($point, $effort)
  action     = pass_to($player, $effort) | shoot($point, $effort) | mark($player, $literal)
  action     = turn_to($point) | tackle() | say("$shout")
  effort     = 1.0 | 0.$digit | #number
  shout      = man on | time | mine | push up | switch it | $verb it | watch the $person
  undeclared = wind_speed | referee_bias | spin | $measure_hint

  measure    = gap | speed | risk | angle | cost | margin | weight | threat | range | power | width
  spot       = target | spot | lane | corner | post | slot | path | zone | aim | heading
  person     = mate | rival | runner | marker | receiver | keeper | winger | chaser
  quality    = best | near | far | next | safe | last | wide | deep | free | home
  verb       = cover | press | find | hold | block | chase | guard | track | pick | clear | attack
  event      = tick | tick | kickoff | goal | turnover | corner_kick | throw_in | whistle
  club       = Rovers | Wanderers | Athletic | Dynamo | Circuit | United

  comment    = $opening $verb $thing $when. | $opening $verb $thing, $reason.
  comment    = TODO: $verb $thing $when | #number is $verdict $when. | Was $literal, but $excuse.
  comment    = The $measure matters more than the $measure here. | Keep the $quality $spot open.
  aside      = $verdict | $verb $thing | $when | in $unit | $excuse | tuned in match $digit$digit
  opening    = Try to | We always | Never | Only | First | Be ready to | It pays to | Don't
  thing      = the ball | the $quality $spot | their $person | the $quality $person | our goal
  thing      = the space behind | #point | #player
  when       = when we're ahead | after a turnover | before they can react | if nobody is closer
  when       = in the last minute | while the $person is $quality | on the break | at a restart
  reason     = since $excuse | so that we keep our shape | or we lose $thing
  reason     = unless the $measure is $verdict
  excuse     = the $person kept drifting | it cost us $digit goals | the $measure was $verdict
  excuse     = the sensors lag by a tick | the motors overheat
  verdict    = too high | too low | about right | only a guess | good enough
  unit       = metres | ticks | radians | metres per tick
  """

fn read_phrases() -> Map<Text, List<Text>> {
  var by_kind = Map<Text, List<Text>>()
  for line in notation.lines() {
    (kind, some(body)) = line.cut('=') else continue
    for phrase in body.split('|') { by_kind.get_or_insert(kind.trim(), []).push(phrase.trim()) }
  }

  by_kind
}

const phrases_by_kind: Map<Text, List<Text>> = read_phrases()

pub fn of_kind(kind: Str) -> [Text] {
  phrases_by_kind.get(kind) else panic("every kind that's used has phrases")
}
