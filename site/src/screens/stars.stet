import ../rules/newspaper

pub view Stars(approval: Int) {
  live earned = newspaper.stars(approval)

  <span class="stars" role="img" aria-label="{@earned} of 3 stars">
    {"★".repeat(@earned) + "☆".repeat(3 - @earned)}
  </span>
}
