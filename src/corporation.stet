// A corporation, and the people who act for it.

// What a corporation or a quarter is called.
pub type Title = Text where not it.is_blank() and it.size <= 200

// An account. Its name never changes, so it's kept beside the id.
pub data Person { id: Text, name: Text }

// `founder_id` is only for the founder's quota, and gives no rights.
pub data Corporation { name: Title, founder_id: Text, chief: Person }
