// The application, which is saved in the browser at each change.
import storage
import ./rules/application { Application }
import ./rules/declaration { Declaration }

live saved = storage.slot("application", Application())

pub live form = @saved.value
pub live declared = Declaration(@form)

// Every edit comes through here, and takes away the signature, which was for what stood before.
pub fn change<E>(make_change: pure fn(edit Application) fails E) fails E {
  @saved.change((edit it) => {
    make_change(edit it)
    it.signed_on = none
  })
}
