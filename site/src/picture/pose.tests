import ../rules/finish { Finish }
import ../rules/scripted

test "in 3,000 drawn bouts, a man who's said to fall one way is drawn landing that way" {
  set_time_limit(120s)
  var forward = 0, backward = 0
  for seed in 0..3000 {
    film = scripted.drawn_bout(seed)
    finish = Finish.of(film) else panic("the bout was played to its end")
    front = torso_of(film.now().man(finish.beaten)).front
    if finish.technique == :hikiotoshi {
      expect front.z < 0.0
      forward += 1
    } else if finish.technique == :oshitaoshi {
      expect front.z > 0.0
      backward += 1
    }
  }

  expect forward > 20 and backward > 20
}
