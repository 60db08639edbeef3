/*
 * Copyright (c) the robot football club. All rights reserved.
 *
 * This file contains the strategy for our team. It is divided into three sections: some general
 * helper functions, the basic skills that every robot needs, and the behaviour of each player.
 * Distances are measured in metres, angles in radians, and time in ticks of the simulation.
 * The origin is at the centre of the field, and we always attack towards positive x.
 *
 * Version 2.1: fixed a bug where two robots would both go for the same ball.
 */

// The rules of the competition say that each side has eleven robots, and that a match is played in two
// halves of equal length. There is no communication with the coach during play, except for short
// messages between teammates. If you want to understand how it works, start with the main loop at the
// bottom and read upwards. Please keep the comments up to date when you add, remove or modify anything.
//
// How it works: on every frame we update our model of the world from the latest sensor readings, then
// assign a role to each robot, and finally execute the action that has the highest expected value. The
// camera is noisy and sometimes loses sight of things, so the estimate is smoothed with a simple filter.
// Old information is thrown away after a timeout. A negative index means that nothing was found, and an
// invalid argument is silently ignored instead of causing an error. By default the current state is kept
// unless something else is explicitly required. This function should only be called once per cycle.
//
// Known problems: the path planning is quite slow when many objects are close together, and a robot can
// get stuck against the boundary or collide with another one while turning. It might be possible to solve
// this by caching the previous result, but we haven't had enough time to test that properly. It's a bit of
// a hack, and I'm not sure why it helps. We've tried several different approaches, including machine
// learning, and none of them seemed to make much difference. Maybe someone will have a better idea.
// Be careful: these parameters depend on each other, and even a small adjustment may break something.
//
// Tactics: when we are losing, push everyone forward, take more risks and shoot early. When we are ahead,
// sit back, slow the game down and protect the lead. Press high if their defenders are weak under
// pressure, otherwise fall back and block the passing lanes. The wingers should stay wide and cross into
// the centre, while the full backs overlap on the outside. Always leave one man covering the counter
// attack. Track the nearest runner, hold the line, close down the shot, and don't commit a foul inside
// the area, because a penalty or a yellow card is worse than conceding a corner. From a set piece, aim
// low and hard at the far post, then look for the rebound. A quick one-two usually beats a static wall.
//
// Implementation details: initialize the table before the first iteration, and make a copy if you need to
// sort it. Compute the minimum and maximum, convert from degrees, scale by a constant factor, and round to
// the nearest integer. Compare the squared distance with the threshold, since that is cheaper and gives the
// same answer. The remaining elements are stored in a queue, ordered by priority. Returns true on success
// and false if the operation failed. Handle the special case where both values are exactly equal. See the
// documentation above for an example, and the following section for a description of the algorithm.
//
// ability acceleration accept access accuracy across active actually adjust advance advantage aggressive
// ahead allowed almost alone along already alternative amount apply approach approximately attempt
// automatically available away backward balance battery become begin beginning behavior being believe
// beyond bias bonus bounds build calibration candidate cannot captain carry challenge charge choice circle
// clean collision column combine command common complete condition confidence configuration consider
// control cooldown coordinates correct cost course create curve cut damping data decision decrease deep
// delay delta desired detect determine diagonal difficult directly disable does done draw drift drive drop
// duration easy effect effort either emergency enable ensure entry especially evaluate event existing
// extra face facing fairly faster feed flag flank flat focus form four frequency friend front future gain
// generate global good gradient great grid ground group guard guess happen head height hit home horizontal
// however identify idle immediately increase initial input interval item itself job join jump key know large
// lateral launch league least legal light limit local location lock logic lookahead loose margin matter
// memory method mirror miss mode moment momentum motion motor movement name narrow necessary neighbour new
// next normal obvious occur often opposite option orientation original output over overshoot pair part
// partner past pattern penalize percent perfect perform period perpendicular phase pick plan post practice
// prevent probability process progress projection provide pull quality quickly range rate ratio ready real
// really recent record recover reduce reference region relative release repeat replace report respond
// restart retreat reverse rival rotation rough round row sample search season select send sequence setting
// shadow shape share sharp should show signal similar single situation slightly smooth soft soon source
// spare specific spot spread sprint square stand standard status steady straight strength string strong
// structure such sum sweeper system tackle task temporary thanks theory those though threat tight tired
// tolerance top touch tournament training trajectory transition trap travel triangle trick trigger try tune
// twice type unit until useful valid variable velocity vertical view visible vision warning watch weight
// wheel whatever whenever whose width window within worst worth write wrong yet zone

team "Example United";

// ---------------------------------------------------------------------------
// Constants
// ---------------------------------------------------------------------------

const PI           = 3.14159;
const FIELD_LENGTH = 105;
const FIELD_WIDTH  = 68;
const GOAL_WIDTH   = 7.32;
const MAX_SPEED    = 1.0;   // full power
const MIN_STAMINA  = 0.2;   // below this level a robot has to rest
const KICK_RADIUS  = 0.75;  // the ball must be at least this close
const FRICTION     = 0.96;  // found by experiment
const EPSILON      = 0.001;

let state = "defend";
let timer = 0;
let history = [];
let debug = false;

// ---------------------------------------------------------------------------
// Helpers
// ---------------------------------------------------------------------------

// Returns the sign of a number: -1, 0 or 1.
fn sign(value) {
  if value > 0 {
    return 1;
  } else if value < 0 {
    return -1;
  }
  return 0;
}

// Wrap an angle so that it lies between -PI and PI.
fn wrap_angle(angle) {
  while angle > PI { angle -= 2 * PI; }
  while angle < -PI { angle += 2 * PI; }
  return angle;
}

// Rotate a vector around the origin by the given angle.
fn rotate(v, angle) {
  let c = cos(angle);
  let s = sin(angle);
  return vec(v.x * c - v.y * s, v.x * s + v.y * c);
}

// Check whether a point is inside the penalty area in front of our own goal.
fn isInPenaltyArea(point) {
  let dx = abs(point.x - our_goal.center.x);
  let dy = abs(point.y - our_goal.center.y);
  return dx <= 16.5 and dy <= 20;
}

// Calculate the average position of a list of players.
// Note that the result is not defined if the list is empty.
fn averagePosition(players) {
  let total = vec(0, 0);
  for i in 0..len(players) {
    total += players[i].position;
  }
  return total / len(players);
}

// Predict where the ball will be after a number of steps, assuming that nobody
// touches it. This doesn't take account of spin or of bounces off the wall.
fn predictBall(steps) {
  let pos = ball.position;
  let vel = ball.velocity;
  for step in 0..steps {
    pos += vel;
    vel *= FRICTION;
    if length(vel) < EPSILON { break; }
  }
  return pos;
}

// ---------------------------------------------------------------------------
// Skills
// ---------------------------------------------------------------------------

// Count how many opponents are within a certain radius of the target.
fn count_opponents(target, radius) {
    let count = 0;
    for opponent in opponents {
        if distance(opponent.position, target) < radius {
            count += 1;
        }
    }
    return count;
}

// True if no other teammate can get to the ball before we do. When there is a tie, the player
// with the lower number wins, which means that exactly one of them will chase it.
fn is_closest() {
    let my_distance = distance(me.position, ball.position);
    for mate in teammates {
        let d = distance(mate.position, ball.position);
        if d < my_distance or (d == my_distance and mate.number < me.number) {
            return false;
        }
    }
    return true;
}

// Find the best player to receive a pass. A higher score is better: we prefer someone who is
// further forward and has plenty of space, but long passes are more likely to be intercepted.
fn find_best_pass() {
    let best = me;
    let best_score = -1000;

    for mate in teammates {
        // Skip ourselves, and never pass back to the goalkeeper.
        if mate.number == me.number or mate.number == 1 {
            continue;
        }

        let dist = distance(me.position, mate.position);
        let pressure = count_opponents(mate.position, 5);
        let value = mate.position.x - 0.5 * dist - 10 * pressure;
        if value > best_score {
            best_score = value;
            best = mate;
        }
    }

    return best;
}

// Run to the first point on the ball's path that we are able to reach in time.
fn intercept() {
    for t in 1..50 {
        let target = predictBall(t);
        if distance(me.position, target) <= t * MAX_SPEED {
            move_to(target, MAX_SPEED);
            return;
        }
    }

    // It's moving too fast, so just follow it and hope for the best.
    move_to(ball.position, 0.8);
}

/* Steer around any obstacles on the way. Each one pushes us away with a force
   that gets stronger as we come closer to it. */
fn avoid(target, speed) {
    let direction = normalize(target - me.position);
    for other in opponents {
        let offset = me.position - other.position;
        let size = max(length(offset), 0.1);  // avoid dividing by zero
        if size < 4 and dot(offset, direction) < 0 {
            direction += offset / (size * size);
        }
    }
    dribble(me.position + direction * 3, speed);
}

// Decide what to do when we have possession. The order of these tests is important!
fn attack() {
    let goal_distance = distance(me.position, their_goal.center);
    let enemy = nearest(opponents, me.position);

    if goal_distance < 18 {
        // Choose a random side, otherwise their goalie would learn which way to dive.
        let aim = lerp(their_goal.left_post, their_goal.right_post, random(0.1, 0.9));
        turn_to(aim);
        shoot(aim, 1.0);
    } else if distance(enemy.position, me.position) < 2.5 {
        let receiver = find_best_pass();
        let power = min(1, sqrt(distance(me.position, receiver.position)) / 6);
        pass_to(receiver, power);
        say("yours");
    } else {
        avoid(their_goal.center, 0.7);
    }
}

// Return to our place in the formation, which shifts up and down the pitch with the play.
fn hold_position(base) {
    let x = clamp(base.x + ball.position.x * 0.5, -pitch.length / 2, pitch.length / 2);
    let y = clamp(base.y + ball.position.y * 0.25,
                  -pitch.width / 2,
                  pitch.width / 2);
    let speed = 0.6;
    if me.stamina < MIN_STAMINA {
        speed = 0.3;  // save some energy for later
    }
    move_to(vec(x, y), speed);
}

// ---------------------------------------------------------------------------
// Events
// ---------------------------------------------------------------------------

on kickoff(side) {
    // Reset everything at the start of each half, and again after a goal has been scored.
    timer = 0;
    history = [];
    if side == our_side {
        state = "attack";
    } else {
        state = "defend";
    }
}

on whistle(reason) {
    // FIXME: we should also handle free kicks, corners and throw-ins here. For now the robots
    // simply stop and wait until the referee allows the game to continue.
    state = "wait";
    if debug {
        say("stopped by the referee");
    }
}

on message(sender, text) {
    push(history, [clock.tick, sender.number, text]);
}

// ---------------------------------------------------------------------------
// Players
// ---------------------------------------------------------------------------

// The goalkeeper stays between the posts, and only comes out if it is safe to do so.
player goalkeeper {
    const DEPTH = 1.5;

    on tick() {
        if me.has_ball {
            // Clear it as far as possible, towards the wing rather than through the middle.
            kick(vec(0, sign(me.position.y) * 30), 1.0);
            return;
        }

        if distance(me.position, ball.position) < KICK_RADIUS {
            catch_ball();
        } else if isInPenaltyArea(ball.position) and is_closest() {
            intercept();
        } else {
            let y = clamp(predictBall(10).y, -GOAL_WIDTH / 2, GOAL_WIDTH / 2);
            move_to(vec(our_goal.center.x + DEPTH, y), MAX_SPEED);
        }
    }
}

// Defenders mark the most dangerous attacker. They used to chase the ball instead, but that
// left a huge gap at the back, and it was the main reason why we lost last year's final.
player left_defender {
    let base = vec(-35, 15);

    on tick() {
        let danger = nearest(opponents, our_goal.center);
        if me.has_ball {
            pass_to(find_best_pass(), 0.9);
        } else if danger.has_ball and distance(me.position, danger.position) < 1.5 {
            tackle();
        } else if state == "defend" {
            mark(danger, 2);
        } else {
            hold_position(base);
        }
    }
}

player right_defender {
    let base = vec(-35, -15);

    on tick() {
        let runner = nearest(opponents, base);
        if me.has_ball {
            pass_to(find_best_pass(), 0.9);
        } else if runner.has_ball and distance(me.position, runner.position) < 1.5 {
            tackle();
        } else if state == "defend" {
            mark(runner, 3);
        } else {
            hold_position(base);
        }
    }
}

// The midfielder supports both ends, so it needs to be careful about using too much stamina.
player midfielder
{
	let lastChange = 0;

	on tick()
	{
		timer += 1;

		// Don't switch tactics more than once every few seconds, or the whole team
		// will keep changing its mind without ever getting anywhere.
		if timer % 20 == 0 and clock.tick - lastChange >= 100
		{
			lastChange = clock.tick;
			if score.ours <= score.theirs or clock.remaining > 600
			{
				state = "attack";
			}
			else
			{
				state = "defend";
			}
		}

		if me.has_ball
		{
			attack();
		}
		else
		{
			hold_position(averagePosition(teammates));
		}
	}
}

// Our striker waits near the edge of the box, looking for a chance to make a run behind their
// defence. This works well against most teams, although it could probably still be improved.
player striker {
    on tick() {
        if me.has_ball {
            attack();
            return;
        }

        if is_closest() and state != "wait" {
            intercept();
            return;
        }

        // TODO: make sure that this can't put us in an offside position.
        let heading = wrap_angle(angle_to(ball.position) - me.heading);
        if not (abs(heading) < PI / 4) {
            turn_to(ball.position);
        }
        // say("I'm open");
        hold_position(their_goal.center - rotate(vec(16, 0), heading / 8));
    }
}
