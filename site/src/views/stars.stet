// An earned star is solid and the others are hollow, since a contrast theme gives them one color.
pub view Stars(count: Int) {
  <span class="stars" role="img" aria-label="{count} of 3 stars">
    for star in 1..=3 {
      if star <= count { <span class="earned">"★"</span> } else { <span>"☆"</span> }
    }
  </span>
}
