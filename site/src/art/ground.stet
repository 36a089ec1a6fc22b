// The floor of the yard. Soft places are pale and hard ones are dark, in either inking.
import ../rules/yard { Patch, Yard }
import ./press {
  Press, box, ground_y, has_moved_to, oval, picture_bottom, poster_width, scatter, y_of,
}

pub const horizon = ground_y - 26.0

pub fn print_ground(press: Press, yard: Yard, is_boarded: Bool) {
  claim print_patch.calls.size == yard.patches.size
  claim before print_patch(_, patch) { patch == yard.patches[print_patch.calls.size] }

  press.shape(:maroon, box(0.0, horizon, poster_width, picture_bottom - horizon))
  if is_boarded { boards(press) } else { cobbles(press) }
  for patch in yard.patches { print_patch(press, patch) }
}

// The origin goes at the patch's left end, on the line where things land.
fn print_patch(press: Press, patch: Patch) {
  claim has_moved_to(patch.from, patch.surface.height)
  claim straw.calls.size == if patch.surface == :straw { 1 } else { 0 }
  claim canvas.calls.size == if patch.surface == :canvas { 1 } else { 0 }
  claim crate.calls.size == if patch.surface == :crates { 1 } else { 0 }

  width = F64(patch.to - patch.from)
  height = F64(patch.surface.height)
  press.at(F64(patch.from), y_of(patch.surface.height), () => {
    match patch.surface {
      :bare => {}
      :straw => straw(press, width, patch.from)
      :canvas => canvas(press, width, height)
      :crates => crate(press, width, height)
    }
  })
}

fn cobbles(press: Press) {
  for row in 0..5 {
    size = 11.0 + 1.5 * F64(row)
    for i in 0..52 {
      x = (F64(i) + scatter(row, 1)) * size * 2.2
      y = horizon + 6.0 + F64(row) * (11.0 + 0.8 * F64(row))
      press.fill(
        if scatter(i, row) < 0.3 { :crimson } else { :wine },
        oval(x, y, size, size * 0.38),
      )
    }
  }
}

fn boards(press: Press) {
  for i in -20..=20 {
    x = F64(i) * 32.0
    press.fill(:wine, "M{600.0 + x} {horizon + 2.0}h27L{632.0 + x * 1.16} {picture_bottom}h-32Z")
  }
}

fn straw(press: Press, width: F64, salt: Int) {
  press.shape(
    :gold,
    "M0 24Q-3 -16 16 -17H{width - 16.0}Q{width + 3.0} -16 {width} 24Q{width / 2.0} 34 0 24Z",
  )
  for i in 0..(width * 0.7).to_int_clamped(0, 400) {
    x = 9.0 + scatter(i, salt) * (width - 18.0)
    y = -15.0 + scatter(i, salt + 1) * 44.0
    lean = scatter(i, salt + 2) * 22.0 - 11.0
    press.line(if i % 2 == 0 { :paper } else { :ochre }, 1.5, "M{x} {y}l{lean} -8")
  }
}

// A tumblers' sheet, stretched between two posts.
fn canvas(press: Press, width: F64, height: F64) {
  press.limb(:ochre, 4.0, "M4 0v{height + 16.0}M{width - 4.0} 0v{height + 16.0}")
  press.shape(:paper, box(0.0, -13.0, width, 26.0))
  stripes = (width / 40.0).to_int_clamped(1, 30) * 2 + 1
  stripe = width / F64(stripes)
  for i in 0..stripes {
    x = F64(i) * stripe
    if i % 2 == 1 { press.fill(:gold, box(x, -12.0, stripe, 24.0)) }
    press.shape(
      if i % 2 == 1 { :red } else { :paper },
      "M{x} 13v7a{stripe / 2.0} 9 0 0 0 {stripe} 0v-7Z",
    )
  }
}

fn crate(press: Press, width: F64, height: F64) {
  press.shape(:red, box(0.0, -10.0, width, 20.0))
  press.shape(:crimson, box(0.0, 10.0, width, height))
  press.limb(:red, 5.0, "M6 16L{width - 6.0} {height + 4.0}M6 {height + 4.0}L{width - 6.0} 16")
  press.line(:black, 1.2, "M0 -3h{width}M0 4h{width}")
}
