import ./layout { variety }

pub view Confetti() {
  <div class="confetti" aria-hidden="true">
    for piece in 0..90 {
      <i
        style.left="{variety(piece, 0, 100)}%"
        style.background-color="hsl({variety(piece, 1, 360)} 85% 62%)"
        style.animation-delay="{variety(piece, 2, 1200)}ms"
        style.animation-duration="{1300 + variety(piece, 3, 1200)}ms"
      ></i>
    }
  </div>
}
