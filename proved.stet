// What the package guarantees beyond any one function's own claims: rules about a caller's lookup,
// about several calls together, and about every value of a type. Each part has one subject.
//
// Stet looks for such claims in a file with this name. Callers can't import it.

import time { Date }
import ./bandwindow {
  Band, BandFrequency, Forecast, Given, Indices, Megahertz, Offer, Operator, Plan, RadioPath,
  Request, SolarFlux, UtcOffset,
}
import ./core/days { is_known }
import ./core/ionosphere
import ./core/local_days
import ./core/local_times { LocalMinute }
import ./core/margins
import ./core/minutes { UtcMinute }
import ./core/openings { covers }
import ./core/operators { are_free }
import ./core/readings { Reading, are_consecutive }
import ./core/scan { is_usable }

part guarantees/ranges, guarantees/searches, guarantees/local_days, guarantees/plans
