// Refusals that both the page and the server give.

pub const read_it_first =
  "This notice has been edited or clarified since you began. Read it before you replace it."
