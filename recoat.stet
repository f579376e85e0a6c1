// Finds the hours when another coat of paint may go on.

import ./src/sheet
