// Why carrying one ray for each column gives the same answers as looking back toward the sun.

part of front

// Whether the ray is the one that passes over column `x` of the last row.
spec fn is_over(ray: Ray, rows: [Row], sun: Sun, x: Int) -> Bool {
  ray.before == rules.top(rows, :existing, sun, x)
    and ray.after == rules.top(rows, :proposed, sun, x)
    and ray.caster == rules.caster(rows, sun, x)
}

proof fn carrying_is_right(source: Ray, ray: Ray, rows: [Row], sun: Sun, x: Int) {
  require rules.is_on_map(rows, x)
  require is_over(source, rules.sunward_rows(rows, sun, x), sun, rules.sunward_column(rows, sun, x))
  require ray.before
    == max(source.before - rules.rise(rows, sun, x), rules.height(rows, :existing, x))
  require ray.after
    == max(source.after - rules.rise(rows, sun, x), rules.height(rows, :proposed, x))
  require ray.caster
    == if ray.after > rules.height(rows, :proposed, x) {
      Int(source.caster)
    } else {
      rules.proposal_at(rows, x)
    }

  claim is_over(ray, rows, sun, x)
}
