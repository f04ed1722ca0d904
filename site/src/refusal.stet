// Why a file wasn't loaded or a form wasn't saved, as a sentence for the person who gave it.
pub data Refusal { message: Text }
