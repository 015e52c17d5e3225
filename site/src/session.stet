// The drill as it stands in this browser. The open question is saved too, so that a reload can't
// shake off its labels or its tiebreak.
import storage
import ./drill { Drill }

live saved = storage.slot("drill", Drill())

pub live drill = @saved.value
