// Why a form can't be saved yet, in words for the person who is filling it in.
pub data Problem { message: Text }
