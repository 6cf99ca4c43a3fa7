// Who may see and do what. Queries and mutations get their rows from these functions, and don't
// test the user themselves.
import calls
import server/backend { Staff, User }
import ./roles { Role }
import ./state { Article, State }

pub fn is_writer(user: User) -> Bool { user.role >= Role.writer.rank() }
pub fn is_admin(user: User) -> Bool { user.role >= Role.admin.rank() }

pub fn check_admin(staff: Staff) {
  if not is_admin(User.of_staff(staff)) { fail calls.forbidden("Only an admin can manage people.") }
}

// Anyone may read an article, unless it has been archived.
pub fn published_article(db: State, id: Str) -> Article {
  article = any_article(db, id)
  if article.is_archived { fail calls.not_found("That article has been archived.") }
  article
}

pub fn published_articles(db: State) -> Map<Text, Article> {
  var articles = db.articles.all().to_map()
  articles.retain((_, article) => not article.is_archived)
  articles
}

fn any_article(db: State, id: Str) -> Article {
  db.articles.get(id) else fail calls.not_found("There's no such article.")
}
