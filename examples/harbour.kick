// Harbour Town Dockers, entry for the spring league.
//
// We play a narrow diamond and try to win the ball back within three seconds of losing it.
// Most of the numbers below came out of the practice matches in February, so please don't
// change them without running the whole set again.

team "Harbour Town Dockers";

const PRESS_TICKS = 30;      // how long we chase after losing the ball
const SHOOTING_RANGE = 22.5; // we scored almost nothing from further out
const SAFE_GAP = 3.5;        // a lane narrower than this gets cut out
const TIRED = 0.25;

let lost_at = 0;
let lead = 0;

// How near the closest opponent is to the line between two points.
fn lane_width(from, to) {
    let narrowest = 100;
    for rival in opponents {
        let along = dot(rival.position - from, normalize(to - from));
        if along < 0 or along > distance(from, to) {
            continue; // he is behind one of us
        }
        let foot = from + normalize(to - from) * along;
        narrowest = min(narrowest, distance(rival.position, foot));
    }
    return narrowest;
}

// Picks the teammate who gains us the most ground, or ourselves if every lane is shut.
fn outlet() {
    let choice = me;
    let gain = -10;
    for friend in teammates {
        if friend.number == me.number {
            continue;
        }
        let ground = friend.position.x - me.position.x;
        if ground > gain and lane_width(me.position, friend.position) > SAFE_GAP {
            choice = friend;
            gain = ground;
        }
    }
    return choice;
}

fn pressing() {
    return clock.tick - lost_at < PRESS_TICKS and me.stamina > TIRED;
}

/* Shoot if it's on, pass if it isn't, and run with the ball
   when there is nobody to give it to. */
fn use_ball() {
    let range = distance(me.position, their_goal.center);
    if range < SHOOTING_RANGE and lane_width(me.position, their_goal.center) > 1 {
        // Aim away from the keeper.
        let corner = their_goal.left_post;
        if opponents[0].position.y > 0 {
            corner = their_goal.right_post;
        }
        shoot(corner, 1.0);
        return;
    }

    let friend = outlet();
    if friend.number != me.number {
        pass_to(friend, clamp(distance(me.position, friend.position) / 30, 0.3, 0.9));
    } else {
        dribble(their_goal.center, 0.6);
    }
}

on goal(side) {
    if side == our_side {
        lead += 1;
    } else {
        lead -= 1;
        say("heads up, keep the shape");
    }
}

on turnover(side) {
    if side != our_side {
        lost_at = clock.tick;
    }
}

player keeper {
    const REACH = 2.2;

    on tick() {
        if me.has_ball {
            pass_to(outlet(), 0.8);
        } else if distance(me.position, ball.position) < REACH {
            catch_ball();
        } else {
            // Stay on the line from the ball to the middle of the goal.
            let line = normalize(ball.position - our_goal.center);
            move_to(our_goal.center + line * 2, 0.7);
        }
    }
}

player anchor {
    let home = vec(-25, 0);

    on tick() {
        if me.has_ball {
            use_ball();
            return;
        }

        // Drop deeper when we are winning. TODO: this is too timid against the slower teams.
        let home = home - vec(4, 0) * clamp(lead, 0, 2);
        let threat = nearest(opponents, our_goal.center);
        if threat.position.x < home.x + 10 {
            mark(threat, 1.5);
        } else {
            move_to(vec(home.x, ball.position.y * 0.4), 0.5);
        }
    }
}

player left_shuttle {
    on tick() {
        shuttle(vec(-5, 12));
    }
}

player right_shuttle {
    on tick() {
        shuttle(vec(-5, -12));
    }
}

// The two wide players do the same job on opposite sides.
fn shuttle(home) {
    if me.has_ball {
        use_ball();
    } else if pressing() {
        move_to(ball.position + ball.velocity * 3, 1.0);
        if distance(me.position, ball.position) < 1.2 {
            tackle();
        }
    } else {
        move_to(vec(home.x + ball.position.x * 0.6, home.y), 0.6);
    }
}

player poacher {
    on tick() {
        if me.has_ball {
            use_ball();
            return;
        }

        // Hang on the shoulder of the last defender, and never stray offside.
        let last_man = 0;
        for i in 1..len(opponents) {
            last_man = max(last_man, opponents[i].position.x);
        }
        move_to(vec(last_man - 0.5, ball.position.y * 0.3), 0.8);
    }
}
