// The calls for raising a problem and following it. A call's address has its module's name, and
// pages that are already open use it. So the three jobs are parts of this module, one to a file.
import calls { Seen }
import time { Date }
import unicode
import server/backend { Now, Request, ServerZone, Tx, User }
import server/members { Members }
import server/private_rows { Private }
import server/saved_state
import ../share/steps { Action }
import ../share/wording { Limits }
import ./access { Filed, Link }
import ./cards { Card }
import ./chart { Chart }
import ./decisions { Version }
import ./entries { Entry }
import ./notices
import ./promises { Dates }
import ./roles
import ./signatures { Signature }
import ./state { database, State }
import ./trails { Problem }

part problems/raising, problems/lists, problems/story
