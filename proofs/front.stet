// Why carrying one ray for each column gives the same answers as looking back toward the sun.

part of front

// Whether the ray is the one that passes over column `x` of the last row.
spec fn is_over(ray: Ray, rows: [Row], sun: Sun, x: Int) -> Bool {
  ray.before == top(rows, :existing, sun, x)
    and ray.after == top(rows, :proposed, sun, x)
    and ray.caster == caster(rows, sun, x)
}

spec fn top(rows: [Row], city: City, sun: Sun, x: Int) -> Int {
  decreases (rows.size, max(rules.step_into(rows, sun, x) + 1, 0))

  if not rules.is_on_map(rows, x) { return open_sky.before }
  source = top(rules.sunward_rows(rows, sun, x), city, sun, rules.sunward_column(rows, sun, x))
  max(source - rules.rise(rows, sun, x), rules.height(rows, city, x))
}

spec fn caster(rows: [Row], sun: Sun, x: Int) -> Int {
  decreases (rows.size, max(rules.step_into(rows, sun, x) + 1, 0))

  if not rules.is_on_map(rows, x) { return open_sky.caster }
  if top(rows, :proposed, sun, x) == rules.height(rows, :proposed, x) {
    return rules.proposal_at(rows, x)
  }

  caster(rules.sunward_rows(rows, sun, x), sun, rules.sunward_column(rows, sun, x))
}

proof fn shade_is_below_the_top(rows: [Row], city: City, sun: Sun, x: Int, level: Int) {
  require level >= open_sky.before
  decreases (rows.size, max(rules.step_into(rows, sun, x) + 1, 0))
  claim rules.is_blocked(rows, city, sun, x, level) == (level < top(rows, city, sun, x))

  if rules.is_on_map(rows, x) {
    shade_is_below_the_top(
      rules.sunward_rows(rows, sun, x),
      city,
      sun,
      rules.sunward_column(rows, sun, x),
      level + rules.rise(rows, sun, x),
    )
  }
}

proof fn carrying_is_right(source: Ray, ray: Ray, rows: [Row], sun: Sun, x: Int) {
  require rules.is_on_map(rows, x)
  require is_over(source, rules.sunward_rows(rows, sun, x), sun, rules.sunward_column(rows, sun, x))
  require ray.before
    == max(source.before - rules.rise(rows, sun, x), rules.height(rows, :existing, x))
  require ray.after
    == max(source.after - rules.rise(rows, sun, x), rules.height(rows, :proposed, x))
  require ray.caster
    == if ray.after > rules.height(rows, :proposed, x) {
      Int(source.caster)
    } else {
      rules.proposal_at(rows, x)
    }

  claim is_over(ray, rows, sun, x)
}
