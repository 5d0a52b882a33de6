// An open file or folder has just one owner, so anything else that holds it has to borrow it.

pub type Handle<T> = owned(T) | borrowed(read T)

pub fn Handle.get(self) -> read T {
  match self {
    :owned(opened) => opened
    :borrowed(opened) => opened
  }
}
