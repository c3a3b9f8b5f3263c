import random
import ./samples { random_sky }

test "the stars within reach are known, however the spots wander" (seed: Int) {
  stars = random_sky(200, seed).stars
  grid = Grid.new(stars)
  var rng = random.new(seed), surroundings = Surroundings.new(), places = copy stars[..5]
  for _ in 0..10 {
    for edit place in places {
      step = vec3(rng.normal(), rng.normal(), rng.normal()).scale(0.03)
      place = (place + step).normalize_or_zero()
    }

    reach = if rng.chance(0.1) { 0.5 } else { 0.3 }
    chosen = List<Size>.filled_by(5, spot => spot).filter(_ => rng.chance(0.7))
    surroundings.update(grid, chosen, places, reach)
    for spot in chosen {
      known = surroundings.of_spot(spot) else panic("a random sky has no crowds")
      for number, star in stars {
        is_near = sky.distance(star, places[spot]) < reach
        expect Int(is_near) <= known.count(each => each == number) <= 1
      }
    }
  }
}
