// The calendar's older Python module, legacy/roomcode.py. old_module.py answers the port.
import time { Date }

pub data BadCode { reason: Text }

pub port OldModule {
  // Lists the dates one by one.
  write(dates: [Date]) readonly -> Text

  // Returns the dates that a code stands for, in order, each of them once.
  expand(code: Str) readonly -> List<Date> fails BadCode
}
