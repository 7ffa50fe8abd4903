// A row of wax seals, with an empty place for each that's still to earn.
import ./rules/seals { Seals, most_seals }
import ./words

pub view Stamps(seals: Seals) {
  <span class="stamps" role="img" aria-label={words.seals(seals)}>
    for place in 0..most_seals { <i class.earned={place < seals}></i> }
  </span>
}
