// What stands behind each fairground, in dark inks so that it never looks like somewhere to land.
// Each building has the middle of its foot at the origin.
import math { tau }
import ../rules/fairground { Fairground }
import ./ground { horizon }
import ./press { Press, box, circle, scatter, star_path }

pub fn print_skyline(press: Press, fairground: Fairground) {
  press.at(0.0, horizon, () => match fairground {
    :horse_fair => horse_fair(press)
    :market => market(press)
    :menagerie => menagerie(press)
    :steam_fair => steam_fair(press)
    :moor => moor(press)
    :pier => pier(press)
  })
}

fn horse_fair(press: Press) {
  press.fill(:maroon, "M0 0V-90Q160 -150 380 -70Q800 -60 980 -120Q1100 -140 1200 -100V0Z")
  press.at(600.0, 0.0, () => tent(press))
  for x in [190.0, 1010.0] {
    press.at(x, 0.0, size: 0.62, across: 0.75, () => tent(press))
  }
}

fn market(press: Press) {
  for i in 0..13 { press.at(40.0 + 94.0 * F64(i), 0.0, () => house(press, i)) }
  press.at(226.0, 0.0, () => clock_tower(press))
}

fn menagerie(press: Press) {
  for (x, size) in [(130.0, 1.0), (420.0, 0.85), (790.0, 0.9), (1070.0, 1.05)] {
    press.at(x, 0.0, size: size, across: if x < 600.0 { 1.0 } else { -1.0 }, () => palm(press))
  }

  for x in [270.0, 600.0, 930.0] { press.at(x, 0.0, () => cage(press)) }
}

fn steam_fair(press: Press) {
  press.at(260.0, 0.0, () => big_wheel(press))
  press.at(660.0, 0.0, size: 0.72, () => tent(press))
  press.at(1000.0, 0.0, () => striped_tower(press))
}

fn moor(press: Press) {
  press.fill(:maroon, "M0 0V-120Q200 -190 420 -100Q600 -50 780 -120Q980 -170 1200 -90V0Z")
  press.at(210.0, -140.0, () => windmill(press))
  press.line(:maroon, 9.0, "M1010 -130V-270H930M1010 -236L976 -270")
  press.line(:maroon, 3.0, "M938 -270q4 26 22 38")
  for (x, size) in [(450.0, 0.4), (640.0, 0.55), (830.0, 0.36)] {
    press.at(x, 4.0, turn: 0.05, size: size, () => tent(press))
  }
}

fn pier(press: Press) {
  press.fill(:maroon, box(0.0, -150.0, 1200.0, 150.0))
  for i in 0..70 {
    y = -146.0 + 100.0 * scatter(i, 1)
    press.line(:crimson, 2.0, "M{1200.0 * scatter(i, 2)} {y}q8 6 16 0q8 6 16 0")
    if i < 22 {
      press.line(:ochre, 2.0, "M{588.0 + (scatter(i, 3) - 0.5) * (y + 190.0)} {y}h24")
    }
  }

  press.faded(0.16, () => press.fill(:gold, "M1020 -292L0 -380V-240Z"))
  press.at(1020.0, -160.0, size: 0.52, () => striped_tower(press))
  press.at(1020.0, -118.0, () => rock(press))
  press.at(210.0, 0.0, size: 0.8, across: 0.6, () => tent(press))
  for i in 0..30 {
    press.limb(:wine, 3.0, "M{i * 40} 0V-40a20 20 0 0 1 40 0M{i * 40} -64h40")
  }
}

fn tent(press: Press) {
  press.line(:black, 3.0, "M0 -240V-292")
  press.fill(:ochre, "M1 -292q24 -2 46 12q-24 0 -46 12Z")
  press.fill(:maroon, "M-220 0L-205 -105H205L220 0Z")
  for i in -5..5 {
    x = F64(i) * 44.0
    if i % 2 == 0 { press.fill(:wine, "M{x} 0L{x * 0.93} -105h41L{x + 44.0} 0Z") }
    press.fill(
      if i % 2 == 0 { :red } else { :maroon },
      "M0 -250Q{x * 0.4} -160 {x} -116a22 18 0 0 0 44 0Q{(x + 44.0) * 0.4} -160 0 -250Z",
    )
  }

  press.fill(:black, "M-44 0Q-8 -36 0 -92Q8 -36 44 0Z")
  press.dots(:ochre, 5.0, 15.0, "M-220 -116Q-88 -160 0 -250Q88 -160 220 -116")
}

fn house(press: Press, index: Int) {
  tall = 120.0 + 70.0 * scatter(index, 1)
  press.fill(:maroon, "M-46 0V{-tall}L0 {-tall - 50.0}l18 20v-22h12v35L46 {-tall}V0Z")
  for i in 0..4 {
    pane = box(-28.0 + 38.0 * F64(i % 2), 6.0 - tall + 42.0 * F64(i / 2), 18.0, 26.0)
    press.fill(if scatter(index, i + 2) < 0.2 { :ochre } else { :wine }, pane)
  }
}

fn clock_tower(press: Press) {
  press.shape(:maroon, "M-38 0V-250H-46L0 -370L46 -250H38V0Z")
  press.shape(:ochre, circle(0.0, -212.0, 25.0))
  press.line(:black, 3.0, "M0 -230V-212H13")
  press.fill(:wine, "M-12 -110v-44a12 14 0 0 1 24 0v44Z")
}

fn palm(press: Press) {
  press.line(:maroon, 13.0, "M0 0Q-8 -150 30 -260")
  for i in 0..8 {
    way = if i % 2 == 0 { 1.0 } else { -1.0 }
    press.at(30.0, -260.0, turn: way * (0.5 * F64(i / 2) - 1.0), across: way, () => {
      press.fill(:maroon, "M0 0Q56 -36 100 22Q52 -4 0 4Z")
    })
  }
}

fn cage(press: Press) {
  press.fill(:maroon, "M-116 -26V-168H-60Q0 -226 60 -168H116V-26Z")
  press.fill(:black, box(-100.0, -148.0, 200.0, 100.0))
  for i in -5..=5 { press.line(:crimson, 3.5, "M{i * 17} -147v98") }
  press.dots(:ochre, 4.0, 13.0, "M-108 -159H-56Q0 -212 56 -159H110")
  press.at(0.0, -167.0, () => press.fill(:ochre, star_path(5, 12.0, 5.0)))
  press.limb(:maroon, 6.0, circle(-72.0, -24.0, 22.0) + circle(72.0, -24.0, 22.0))
}

fn big_wheel(press: Press) {
  press.line(:maroon, 10.0, "M-76 0L0 -190L76 0")
  press.line(:maroon, 7.0, circle(0.0, -190.0, 146.0) + circle(0.0, -190.0, 96.0))
  press.dots(:ochre, 4.5, 16.0, circle(0.0, -190.0, 146.0))
  for i in 0..12 {
    angle = tau * F64(i) / 12.0
    (x, y) = (146.0 * angle.cos(), 146.0 * angle.sin() - 190.0)
    press.line(:maroon, 3.5, "M0 -190L{x} {y}v14")
    press.fill(:maroon, "M{x - 18.0} {y + 12.0}a18 20 0 0 0 36 0Z")
  }
}

// This serves as a helter-skelter and as a lighthouse.
fn striped_tower(press: Press) {
  walls = "M-62 0L-30 -232H30L62 0Z"
  press.fill(:maroon, walls)
  press.inside(walls, () => {
    for i in 0..4 { press.line(:red, 20.0, "M-70 {-10 - i * 60}l140 -50") }
  })

  press.fill(:ochre, box(-22.0, -272.0, 44.0, 36.0))
  press.fill(:maroon, "M-40 -270L0 -320L40 -270ZM-42 -240h84v10h-84ZM-3 -272h6v34h-6Z")
}

// It's grey, since any of the skyline's reds would be lost against the sea.
fn rock(press: Press) {
  press.shape(:slate, "M-104 0L-86 -20L-66 -24L-46 -48H40L54 -32L76 -28L98 0Q0 10 -104 0Z")
  press.faded(0.55, () => {
    press.fill(:black, "M40 -48L54 -32L76 -28L98 0Q50 5 6 5L26 -18L14 -48Z")
    press.fill(:black, "M-66 -24L-38 -20L-20 5L-56 4ZM-24 -48L-8 -26L-4 -48Z")
  })

  press.line(:silver, 2.0, "M-118 0q12 7 24 1q14 8 28 3M-20 6q14 6 28 0M58 4q14 5 28 -3q12 6 24 -1")
}

fn windmill(press: Press) {
  press.fill(:maroon, "M-42 0L-24 -120Q0 -150 24 -120L42 0Z")
  press.fill(:ochre, box(-6.0, -58.0, 12.0, 18.0))
  for i in 0..4 {
    press.at(0.0, -118.0, turn: 0.6 + tau * F64(i) / 4.0, () => {
      press.line(:black, 2.5, "M0 0V-104h22v80H0M11 -104v80M0 -84h22M0 -64h22M0 -44h22")
    })
  }
}
